#!/usr/bin/env python3
# Times the built server on long tasks whose options have timetables, and on undoing a report on them.
import time
from built_server import CHANNELS, DAYS, call, hours, offer_in, options_of, running


def report_on_all(task_id, finding):
    return call("reports/send", options=options_of(task_id), finding=finding)


def check(service_id, step_count, spans_by_channel):
    offers = {channel: offer_in(service_id, spans, DAYS[:5]) for channel, spans in zip(CHANNELS, spans_by_channel)}
    task_id = call("tasks/add", service_id=service_id, details={"title": "Apply"})
    for _ in range(step_count):
        call("tasks/add_step", id=task_id, details={"title": "Step", **offers})

    outline = call("tasks/outline", id=task_id)
    call("tasks/set_published", seen=outline, is_published=True)
    report_on_all(task_id, "working")

    began = time.monotonic()
    route = call("visitors/route", id=task_id, ruled_out=[])["route"]
    seconds = time.monotonic() - began
    print(f"{step_count} steps: {seconds:.3f} s")
    assert route == [route[0]] * step_count, "one channel can do every step at once"
    assert seconds < 1
    check_undo(task_id, 3 * step_count)


# Every option's outage is wiped, and comes back. The note is as long as one may be.
def check_undo(task_id, option_count):
    outage = {"broken": {"note": "\N{CONSTRUCTION SIGN}" * 500}}
    report_on_all(task_id, outage)
    slip = report_on_all(task_id, "working")

    began = time.monotonic()
    call("undo/report", id=slip)
    print(f"undoing {option_count} options: {time.monotonic() - began:.3f} s")
    steps = call("visitors/route", id=task_id, ruled_out=[])["task"]["steps"]
    notes = [it["report"]["finding"]["broken"]["note"] for step in steps for it in step["options"]]
    assert notes == [outage["broken"]["note"]] * option_count


with running("America/New_York"):
    parking = call("services/add", name="Parking")
    call("services/set_staff", id=parking, user_id=call("people/list")[0]["id"], is_staff=True)
    check(parking, 40, [hours(14, 16), hours(10, 12) + hours(13, 16), hours(9, 16)])

    # No two of these are ever open together, so every switch leads to another time.
    check(parking, 400, [hours(8, 10), hours(11, 13), hours(14, 16)])
