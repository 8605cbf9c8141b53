#!/usr/bin/env python3
# Publishes tasks that are as hard on the built server as an editor can make them, beside the sample.
import functools, json, random, time, urllib.error
from built_server import CHANNELS, DAYS, TODAY, call, hours, offer_in, options_of, page_at, running


# The steps are added until one is refused for the task's size.
def publish(steps):
    task_id = call("tasks/add", service_id=service_id, details={"title": "Apply"})
    for i, step in enumerate(steps):
        try:
            call("tasks/add_step", id=task_id, details={"title": "Step", **step})
        except urllib.error.HTTPError as refusal:
            assert "too large" in json.load(refusal)["message"]
            break
        if i == 0:
            call("tasks/set_published", seen=call("tasks/outline", id=task_id), is_published=True)
    options = options_of(task_id)
    for start in range(0, len(options), 300):
        call("reports/send", options=options[start : start + 300], finding="working")
    return task_id


# What a browser with JavaScript off shows.
def drawn(address):
    return page_at(address).partition("<main")[2].partition("</main>")[0]


# Returns its route. It stays published, so the list has to bear all of them at the end.
def check(name, task_id, is_drawable=True):
    began = time.monotonic()
    advice = call("visitors/route", id=task_id, ruled_out=[])
    print(f"{name}: {len(advice['route'])} steps, {time.monotonic() - began:.3f} s", flush=True)
    listed = call("visitors/all_routes", ruled_out=[])
    assert sum(1 for it in listed if it["task"]["title"] != "Apply" and it.get("route")) == 5
    assert "Request a repair" in drawn("/"), "the list is blank without JavaScript"
    screen = drawn(f"/tasks/{task_id}")
    assert f"{len(advice['route'])}. " in screen or not is_drawable, "the route is blank without JavaScript"
    return advice["route"]


def shifts_then_a_closure(step_count):
    shifts = {"online": offer(hours(8, 11)), "phone": offer(hours(12, 15)), "counter": offer(hours(16, 19))}
    last = {"counter": offer(hours(8, 11), closed=range(730))}
    task_id = publish([last] + [shifts] * (step_count - 1))
    last_id = call("tasks/outline", id=task_id)["steps"][0]["id"]
    call("tasks/move_step", id=task_id, step_id=last_id, before=None)
    return task_id


# Each channel opens at other minutes, so almost every minute is one when a step could be reached.
def many_periods():
    offers = [offer([(at, at + 1) for at in range(i, 1440, 30)]) for i in range(0, 30, 3)]
    steps = [dict(zip(CHANNELS, draw.sample(offers, 3))) for _ in range(1000)]
    return publish([{"online": offer(hours(8, 9), closed=range(30))}] + steps)


# Each opens on one day of the week, and is closed on that day for a century or so.
def many_closed_dates():
    first_monday = -TODAY.weekday()
    offers = [offer(hours(9, 10), [DAYS[i]], range(first_monday + i, 7 * 4000 * (i + 1), 7)) for i in range(3)]
    return publish([dict(zip(CHANNELS, draw.sample(offers, 3))) for _ in range(1000)])


def longest_texts():
    text = "\x01" * 480  # JSON spells each of these with six bytes.
    offers = {it: {"contact": f"https://town.example{text}", "hours": text} for it in CHANNELS}
    return publish([{"title": text[:100], "guidance": text, **offers}] * 1000)


# Every switch saves a week and every trip saves a minute, so no count of them is as good as another.
def every_trade_off(third=128):
    always, even, odd = offer(hours(0, 24)), *[offer([(at, at + 1) for at in range(i, 300, 2)], DAYS[:1]) for i in [0, 1]]
    steps = [dict.fromkeys(CHANNELS, always)] * third + [{"online": even}, {"phone": odd, "counter": always}] * (third // 2)
    for i in range(third):
        weekly = offer([(1000 - i, 1001 - i)], DAYS[:1])
        steps.append({CHANNELS[i % 2]: always, CHANNELS[1 - i % 2]: weekly})

    # There's time for any of those, and the cheapest routes then finish at different times.
    closure = offer(hours(0, 24), DAYS[:1], range(-TODAY.weekday(), 7 * third, 7))
    endings = [{"online": always, "phone": offer(hours(12, 24))}, {"online": offer(hours(23, 24)), "phone": always}]
    return publish(steps + [{"counter": closure}] + endings)


draw = random.Random(1)
with running("America/New_York"):
    call("sample/load")
    service_id = call("services/list")[0]["id"]
    offer = functools.partial(offer_in, service_id)
    assert check("shifts", shifts_then_a_closure(300)) == ["counter"] * 300
    assert set(check("shifts", shifts_then_a_closure(1000))) == {"counter"}
    for make in [many_periods, longest_texts, every_trade_off]:
        check(make.__name__, make())

    # Its own screen lists millions of dates, which is more than the server draws.
    check("many_closed_dates", many_closed_dates(), is_drawable=False)
