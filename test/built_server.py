# What the scripts here share: starting the built server, and calling it as its editor.
import contextlib, datetime, http.cookiejar, json, os, subprocess, time, urllib.request, uuid

URL = os.environ["URL"]
EDITOR = {"email": "editor@example.com", "password": "a-long-password"}
CHANNELS = ["online", "phone", "counter"]
DAYS = ["monday", "tuesday", "wednesday", "thursday", "friday", "saturday", "sunday"]
TODAY = datetime.datetime.now(datetime.timezone.utc).date()
browser = urllib.request.build_opener(urllib.request.HTTPCookieProcessor(http.cookiejar.CookieJar()))


def call(export, **arguments):
    headers = {"content-type": "application/json", "origin": URL, "idempotency-key": str(uuid.uuid4())}
    request = urllib.request.Request(f"{URL}/_calls/{export}", json.dumps(arguments).encode(), headers)
    return json.loads(browser.open(request, timeout=30).read() or "null")


# As a screen that's up to date would send them.
def options_of(task_id):
    return [
        {"task_id": task_id, "step_id": step["id"], "contact": it["offer"]["contact"]}
        | {field: it[field] for field in ["channel", "revision", "stamp"]}
        for step in call("overview/one_task", id=task_id)["steps"]
        for it in step["options"]
    ]


# What a browser with JavaScript off is sent.
def page_at(address):
    request = urllib.request.Request(URL + address, headers={"accept": "text/html"})
    return urllib.request.urlopen(request, timeout=30).read().decode()


# A list of one span. A span is a start and an end, in minutes after midnight.
def hours(start, end):
    return [(60 * start, 60 * end)]


def periods_of(spans, days=DAYS):
    def clock(minutes):
        return f"{minutes // 60 % 24:02}:{minutes % 60:02}"

    periods = [{"weekday": day, "start": clock(start), "end": clock(end)} for day in days for start, end in spans]
    return [{"id": i, **period} for i, period in enumerate(periods)]


# An option with a new timetable of its own. Each of `closed` is a number of days from today.
def offer_in(service_id, spans, days=DAYS, closed=()):
    timetable = {
        "name": "Hours",
        "periods": periods_of(spans, days),
        "closed_dates": [{"id": i, "date": str(TODAY + datetime.timedelta(day))} for i, day in enumerate(closed)],
    }
    timetable_id = call("opening_hours/add", service_id=service_id, timetable=timetable)
    return {"contact": "https://town.example", "timetable_id": timetable_id}


def wait_for_server():
    for _ in range(300):
        try:
            return browser.open(f"{URL}/healthz", timeout=5)
        except OSError:
            time.sleep(0.1)
    raise SystemExit("the server didn't start")


@contextlib.contextmanager
def running(zone):
    settings = {"ADMIN_EMAIL": EDITOR["email"], "ADMIN_PASSWORD": EDITOR["password"], "TIME_ZONE": zone}
    server = subprocess.Popen([os.environ["PROGRAM"]], env={**os.environ, **settings}, stderr=subprocess.DEVNULL)
    try:
        wait_for_server()
        call("account/sign_in", **EDITOR)
        yield
    finally:
        server.terminate()
        server.wait()
