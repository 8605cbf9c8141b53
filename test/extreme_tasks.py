#!/usr/bin/env python3
# Publishes tasks that are as hard on the built server as an editor can make them, beside the sample.
import datetime, json, time, urllib.error
from built_server import call, report_on_all, running

CHANNELS = ["online", "phone", "counter"]
DAYS = ["monday", "tuesday", "wednesday", "thursday", "friday", "saturday", "sunday"]
TODAY = datetime.datetime.now(datetime.timezone.utc).date()


# Each span is a start and an end, in minutes after midnight.
def offer(spans, days=DAYS, closed=[]):
    def clock(minutes):
        return f"{minutes // 60 % 24:02}:{minutes % 60:02}"

    periods = [{"weekday": day, "start": clock(start), "end": clock(end)} for day in days for start, end in spans]
    timetable = {
        "name": "Hours",
        "periods": [{"id": i, **period} for i, period in enumerate(periods)],
        "closed_dates": [{"id": i, "date": str(TODAY + datetime.timedelta(day))} for i, day in enumerate(closed)],
    }
    timetable_id = call("opening_hours/add", service_id=service_id, timetable=timetable)
    return {"contact": "https://town.example", "timetable_id": timetable_id}


def hours(start, end):
    return [(60 * start, 60 * end)]


# The steps are added until one is refused for the task's size.
def publish(steps):
    task_id = call("tasks/add", service_id=service_id, details={"title": "Apply"})
    for step in steps:
        try:
            call("tasks/add_step", id=task_id, details={"title": "Step", **step})
        except urllib.error.HTTPError as refusal:
            assert "too large" in json.load(refusal)["message"]
            break
    call("tasks/set_published", seen=call("tasks/outline", id=task_id), is_published=True)
    report_on_all(task_id, "working")
    return task_id


# Returns its route.
def check(name, task_id):
    began = time.monotonic()
    advice = call("visitors/route", id=task_id, ruled_out=[])
    print(f"{name}: {len(advice['route'])} steps, {time.monotonic() - began:.3f} s", flush=True)
    assert [it for it in call("visitors/all_routes", ruled_out=[]) if it["task"]["id"] != task_id and it.get("route")]
    call("tasks/delete", seen=call("tasks/outline", id=task_id))
    return advice["route"]


def shifts_then_a_closure(step_count):
    shifts = {"online": offer(hours(8, 11)), "phone": offer(hours(12, 15)), "counter": offer(hours(16, 19))}
    last = {"counter": offer(hours(8, 11), closed=range(730))}
    task_id = publish([last] + [shifts] * (step_count - 1))
    last_id = call("tasks/outline", id=task_id)["steps"][0]["id"]
    call("tasks/move_step", id=task_id, step_id=last_id, before=None)
    return task_id


with running("America/New_York"):
    call("sample/load")
    service_id = call("services/list")[0]["id"]
    assert check("shifts", shifts_then_a_closure(300)) == ["counter"] * 300
    assert set(check("shifts", shifts_then_a_closure(1000))) == {"counter"}
