#!/usr/bin/env python3
# Uses the built site as a browser with JavaScript off does. Only the built server draws its screens.
import html.parser, urllib.parse
from built_server import call, hours, page_at, periods_of, running

BOX_LABELS = {"online": "I can't go online", "phone": "I can't use the phone", "counter": "I can't get to a counter"}
ALLOWING = {"online": "Allow steps online", "phone": "Allow steps by phone", "counter": "Allow steps at a counter"}


class Element:
    def __init__(self, tag, attributes):
        self.tag, self.attributes, self.children = tag, attributes, []

    def text(self):
        return "".join(it if isinstance(it, str) else it.text() for it in self.children)

    # `wanted` is a tag, or a dot and a class.
    def find(self, wanted):
        found = []
        for it in self.children:
            if isinstance(it, Element):
                classes = (it.attributes.get("class") or "").split()
                if wanted in [it.tag] + [f".{name}" for name in classes]:
                    found.append(it)
                found += it.find(wanted)
        return found


class Screen(html.parser.HTMLParser):
    def __init__(self, address):
        super().__init__()
        self.address, self.open = address, [Element("document", {})]
        self.feed(page_at(address))
        [self.main] = self.open[0].find("main")

    def handle_starttag(self, tag, attributes):
        element = Element(tag, dict(attributes))
        self.open[-1].children.append(element)
        if tag not in ["input", "meta", "link", "br"]:
            self.open.append(element)

    def handle_endtag(self, tag):
        if self.open[-1].tag == tag:
            self.open.pop()

    def handle_data(self, data):
        self.open[-1].children.append(data)

    def follow(self, words):
        links = [it for it in self.main.find("a") if it.text().startswith(words)]
        assert len(links) == 1, f"there are {len(links)} links for “{words}”"
        return Screen(self.target(links[0]))

    def target(self, link):
        return urllib.parse.urljoin(self.address, link.attributes["href"])

    def headings(self):
        return [it.text() for it in self.main.find("h2")]

    # What the screen shows as ruled out.
    def ruled_out(self):
        [picker] = self.main.find(".channel-picker")
        return {it for it, words in BOX_LABELS.items() if any(words in box.text() for box in picker.find(".ticked"))}


def rule_out_on_a_task():
    screen = Screen("/").follow("Change your address")
    assert screen.headings() == ["Do it all online"]
    screen = screen.follow(BOX_LABELS["online"])
    assert screen.headings() == ["Do it all by phone"]
    screen = screen.follow(BOX_LABELS["phone"])
    assert screen.headings() == ["There's no route with the ways that you can use"]
    for words in [BOX_LABELS["phone"], "Allow steps by phone"]:
        allowed = screen.follow(words)
        assert allowed.headings() == ["Do it all by phone"] and allowed.ruled_out() == {"online"}
    assert "This page updates" not in screen.main.text()


def rule_out_on_the_list():
    screen = Screen("/").follow(BOX_LABELS["online"]).follow(BOX_LABELS["counter"])
    assert screen.headings() == ["You can finish 3 of 6 tasks today"]
    screen = screen.follow("Request a repair")
    assert screen.headings() == ["Do it all by phone"]
    assert screen.follow("All tasks").ruled_out() == {"online", "counter"}


def rule_out_in_a_search():
    screen = Screen("/?search=ticket&without=fax-phone-phone")
    assert screen.ruled_out() == {"phone"}
    assert [it.text() for it in screen.main.find("h3")] == ["Pay a parking ticket"]
    assert [it.text() for it in screen.main.find(".channel-tag")] == ["Counter"]
    screen = screen.follow(BOX_LABELS["counter"])
    assert [it.text() for it in screen.main.find("h3")] == ["Pay a parking ticket"]
    assert [it.text() for it in screen.main.find(".preview")] == ["Needs a way that you've ruled out"]


# Takes every link among the visitors' screens, knowing what should then be ruled out.
def follow_every_link():
    waiting, seen = [("/", frozenset())], set()
    while waiting:
        address, ruled_out = visit = waiting.pop()
        if visit in seen:
            continue
        seen.add(visit)
        screen = Screen(address)
        check(screen, ruled_out)
        for link in screen.open[0].find("a"):
            target, words = screen.target(link), link.text()
            changed = {it for it in BOX_LABELS if words.startswith((BOX_LABELS[it], ALLOWING[it]))}
            assert not changed or path_of(target) == path_of(address), "a choice stays on its screen"
            if path_of(target) == "/" or target.startswith("/tasks/"):
                waiting.append((target, ruled_out ^ changed))

    # That's the list and six tasks, each with every choice.
    assert len({(path_of(address), ruled_out) for address, ruled_out in seen}) == 7 * 8


def path_of(address):
    return address.partition("?")[0]


def check(screen, ruled_out):
    # A browser lets these be ticked or pressed, and nothing then happens.
    dead = [it for it in screen.main.find("input") if it.attributes.get("type") != "search"]
    dead += [it for verdict in screen.main.find(".verdict") for it in verdict.find("button")]
    assert not dead, f"{screen.address} has {len(dead)} controls that need a script"
    assert screen.ruled_out() == ruled_out

    advice = call("visitors/all_routes", ruled_out=sorted(ruled_out))
    if path_of(screen.address) == "/":
        parts = [it for card in screen.main.find(".preview") for it in card.find(".channel-tag")]
    else:
        parts = screen.main.find(".way-in")
        advice = [it for it in advice if path_of(screen.address).endswith(it["task"]["id"])]
    used = {channel for channel in BOX_LABELS for it in parts if f"via-{channel}" in it.attributes["class"]}
    assert not used & ruled_out and used == {channel for it in advice for channel in it.get("route") or []}
    assert "Finding your" not in screen.main.text() and "This page updates" not in screen.main.text()


# This goes by the real clock, so the sample's lines and counters are kept open all week.
def keep_sample_open():
    periods = periods_of(hours(0, 24))
    for service in call("services/list"):
        for listed in service["timetables"]:
            change = {"was": listed["timetable"], "now": {**listed["timetable"], "periods": periods}}
            call("opening_hours/update", service_id=service["id"], id=listed["id"], change=change)


with running("UTC"):
    call("sample/load")
    keep_sample_open()
    follow_every_link()
    rule_out_on_a_task()
    rule_out_on_the_list()
    rule_out_in_a_search()
