"""Runs the built server on the loopback address, for the scripts in this folder."""
import contextlib, http.cookiejar, json, os, pathlib, socket, subprocess, sys, tempfile, time
import urllib.error, urllib.request

MAIL_SETTINGS = {"SMTP", "SMTP_LOGIN", "MAIL_FROM", "SITE_URL"}
PASSWORD = "a-long-test-password"


class Server:
    def __init__(self, port, log_file):
        self.port = port
        self.site = f"http://127.0.0.1:{port}"
        self.log_file = log_file
        self.browser = urllib.request.build_opener(
            urllib.request.ProxyHandler({}), urllib.request.HTTPCookieProcessor(http.cookiejar.CookieJar())
        )

    def call(self, route, **arguments):
        headers = {"content-type": "application/json", "origin": self.site}
        request = urllib.request.Request(f"{self.site}/_calls/{route}", json.dumps(arguments).encode(), headers)
        return json.load(self.browser.open(request, timeout=60))

    def as_potter(self, name):
        """Signs in from another browser, as someone who is already in the book."""
        potter = Server(self.port, self.log_file)
        potter.call("account/sign_in", email=f"{name}@example.com", password=PASSWORD)
        return potter

    def log(self):
        return self.log_file.read_text(encoding="utf-8", errors="replace")

    def is_up(self):
        try:
            self.browser.open(f"{self.site}/healthz", timeout=5)
            return True
        except OSError:
            return False

    def wait_until(self, condition, complaint):
        for _ in range(300):
            if condition():
                return
            time.sleep(0.1)
        sys.exit(f"{complaint}\n{self.log()}")


def refusal_of(attempt):
    """Returns the status and the message with which a call is refused, or None if it isn't."""
    try:
        attempt()
    except urllib.error.HTTPError as refusal:
        return refusal.code, json.load(refusal)["message"]


@contextlib.contextmanager
def as_keeper(**more_settings):
    """Starts a server with no data, and signs in as its first keeper."""
    with socket.socket() as probe:
        probe.bind(("127.0.0.1", 0))
        port = probe.getsockname()[1]

    with tempfile.TemporaryDirectory() as data, tempfile.NamedTemporaryFile() as log:
        email = "keeper@example.com"
        inherited = {name: value for name, value in os.environ.items() if name not in MAIL_SETTINGS}
        settings = {"PORT": str(port), "DATA": data, "ADMIN_EMAIL": email, "ADMIN_PASSWORD": PASSWORD}
        process = subprocess.Popen([os.environ["PROGRAM"]], env=inherited | settings | more_settings, stderr=log)
        try:
            server = Server(port, pathlib.Path(log.name))
            server.wait_until(server.is_up, "The server didn't start.")
            server.call("account/sign_in", email=email, password=PASSWORD)
            yield server
        finally:
            process.terminate()
            process.wait()
