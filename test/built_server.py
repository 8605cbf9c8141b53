# What the scripts here share: starting the built server, and calling it as its editor.
import contextlib, http.cookiejar, json, os, subprocess, time, urllib.request, uuid

URL = os.environ["URL"]
EDITOR = {"email": "editor@example.com", "password": "a-long-password"}
browser = urllib.request.build_opener(urllib.request.HTTPCookieProcessor(http.cookiejar.CookieJar()))


def call(export, **arguments):
    headers = {"content-type": "application/json", "origin": URL, "idempotency-key": str(uuid.uuid4())}
    request = urllib.request.Request(f"{URL}/_calls/{export}", json.dumps(arguments).encode(), headers)
    return json.loads(browser.open(request, timeout=30).read() or "null")


# As a screen that's up to date would send them.
def options_of(task_id):
    return [
        {"task_id": task_id, "step_id": step["id"], "contact": it["offer"]["contact"]}
        | {field: it[field] for field in ["channel", "revision", "stamp"]}
        for step in call("overview/one_task", id=task_id)["steps"]
        for it in step["options"]
    ]


def wait_for_server():
    for _ in range(300):
        try:
            return browser.open(f"{URL}/healthz", timeout=5)
        except OSError:
            time.sleep(0.1)
    raise SystemExit("the server didn't start")


@contextlib.contextmanager
def running(zone):
    settings = {"ADMIN_EMAIL": EDITOR["email"], "ADMIN_PASSWORD": EDITOR["password"], "TIME_ZONE": zone}
    server = subprocess.Popen([os.environ["PROGRAM"]], env={**os.environ, **settings}, stderr=subprocess.DEVNULL)
    try:
        wait_for_server()
        call("account/sign_in", **EDITOR)
        yield
    finally:
        server.terminate()
        server.wait()
