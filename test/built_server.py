"""Runs the built server on the loopback address, for the scripts in this folder."""
import contextlib, http.cookiejar, json, os, pathlib, socket, subprocess, sys, tempfile, time
import urllib.request

MAIL_SETTINGS = {"SMTP", "SMTP_LOGIN", "MAIL_FROM", "SITE_URL"}


class Server:
    def __init__(self, port, log_file):
        self.site = f"http://127.0.0.1:{port}"
        self.log_file = log_file
        self.browser = urllib.request.build_opener(
            urllib.request.ProxyHandler({}), urllib.request.HTTPCookieProcessor(http.cookiejar.CookieJar())
        )

    def call(self, route, **arguments):
        headers = {"content-type": "application/json", "origin": self.site}
        request = urllib.request.Request(f"{self.site}/_calls/{route}", json.dumps(arguments).encode(), headers)
        return json.load(self.browser.open(request, timeout=60))

    def log(self):
        return self.log_file.read_text(encoding="utf-8", errors="replace")

    def is_up(self):
        try:
            self.browser.open(f"{self.site}/healthz", timeout=5)
            return True
        except OSError:
            return False

    def wait_until(self, condition, complaint):
        for _ in range(300):
            if condition():
                return
            time.sleep(0.1)
        sys.exit(f"{complaint}\n{self.log()}")


@contextlib.contextmanager
def as_keeper(**more_settings):
    """Starts a server with no data, and signs in as its first keeper."""
    with socket.socket() as probe:
        probe.bind(("127.0.0.1", 0))
        port = probe.getsockname()[1]

    with tempfile.TemporaryDirectory() as data, tempfile.NamedTemporaryFile() as log:
        email, password = "keeper@example.com", "a-long-test-password"
        inherited = {name: value for name, value in os.environ.items() if name not in MAIL_SETTINGS}
        settings = {"PORT": str(port), "DATA": data, "ADMIN_EMAIL": email, "ADMIN_PASSWORD": password}
        process = subprocess.Popen([os.environ["PROGRAM"]], env=inherited | settings | more_settings, stderr=log)
        try:
            server = Server(port, pathlib.Path(log.name))
            server.wait_until(server.is_up, "The server didn't start.")
            server.call("account/sign_in", email=email, password=password)
            yield server
        finally:
            process.terminate()
            process.wait()
