#!/bin/sh
# Fills the built server with more than a village would: 500 approved glazes of 20 materials each,
# with 50 batches of every material. One more batch then has to end every approval.
exec python3 - "$PROGRAM" <<'END'
import http.cookiejar, json, os, socket, subprocess, sys, tempfile, time, urllib.request

browser = urllib.request.build_opener(
    urllib.request.ProxyHandler({}), urllib.request.HTTPCookieProcessor(http.cookiejar.CookieJar())
)
with socket.socket() as probe:
    probe.bind(("127.0.0.1", 0))
    port = probe.getsockname()[1]
site = f"http://127.0.0.1:{port}"


def call(route, **arguments):
    headers = {"content-type": "application/json", "origin": site}
    request = urllib.request.Request(f"{site}/_calls/{route}", json.dumps(arguments).encode(), headers)
    return json.load(browser.open(request, timeout=60))


def wait_for_server():
    for _ in range(300):
        try:
            return browser.open(f"{site}/healthz", timeout=5)
        except OSError:
            time.sleep(0.1)
    sys.exit("The server didn't start.")


def add_material(name):
    batch = {"analysis": {"silica": 50, "lime": 10}}
    id = call("materials/add", name=name, batch=batch)
    for seen in range(1, 50):
        call("materials/add_batch", id=id, seen=seen, batch=batch)
    return id


def add_approved_glaze(name, materials):
    ingredients = [{"material_id": id, "grams": 100000} for id in materials]
    id = call("recipes/add", written={"name": name, "ingredients": ingredients})
    call("firings/hand_in", id=id, seen=call("glazes/one", id=id)["mix"])
    judgment = {"has_passed": True, "fired_on": call("firings/today"), "note": ""}
    call("firings/judge", id=id, seen=call("glazes/one", id=id)["tile"], judgment=judgment)


def standings():
    return [listing["standing"] for listing in call("register/list")]


with tempfile.TemporaryDirectory() as data:
    email, password = "keeper@example.com", "a-long-test-password"
    settings = {"PORT": str(port), "DATA": data, "ADMIN_EMAIL": email, "ADMIN_PASSWORD": password}
    server = subprocess.Popen([sys.argv[1]], env=os.environ | settings, stderr=subprocess.DEVNULL)
    try:
        wait_for_server()
        call("account/sign_in", email=email, password=password)
        materials = [add_material(f"Material {number}") for number in range(20)]
        for number in range(500):
            add_approved_glaze(f"Glaze {number}", materials)
        assert standings() == ["approved"] * 500

        call("materials/add_batch", id=materials[0], seen=50, batch={"analysis": {"silica": 50, "lime": 30.01}})
        started = time.monotonic()
        assert standings() == ["needs_retest"] * 500
        print(f"The register took {time.monotonic() - started:.2f} s.")
    finally:
        server.terminate()
        server.wait()
END
