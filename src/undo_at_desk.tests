// Undo at the sample's desks. It's loaded at 9 am on Monday, March 1, and these begin at 10 am.
import test_tabs { BrowserTab, css, open_tab }
import server/scenarios { TestClient, becomes_true, wait }
import ./helpers/at_desk { report_outage, report_working, send_dialog }
import ./helpers/editing { hire, service_id_of, step }
import ./helpers/running { set_clock }
import ./helpers/sample_town {
  address_at_counter, fine_online, sample_at_ten, sample_desk, sample_task, ticket_by_phone,
}
import ./history
import ./main { play }
import ./overview
import ./tasks

with scenarios, test_tabs

fn state_of(desk: BrowserTab, option: Str) -> List<Text> {
  desk.texts(css(".tile:has([aria-label='{option}']) .option-state > *"))
}

fn offered(desk: BrowserTab) -> List<Text> { desk.texts(css(".last-report > *")) }

fn verdict(visitor: BrowserTab) -> List<Text> {
  wait(1s)
  visitor.texts(css(".verdict h2"))
}

fn history_size(me: TestClient, service: Str) -> Int {
  me.send(Server.history.recent(service_id_of(me, service))).size
}

fn colleague_at_parking(me: TestClient) -> BrowserTab {
  hire(me, "bo", service_id_of(me, "Parking")).open_tab("/desk")
}

test "an outage that was wiped comes back with its note, its estimate and its time" {
  play(() => {
    me = sample_at_ten()
    desk = sample_desk(me, "Parking")
    visitor = open_tab("/tasks/{sample_task("Pay a parking ticket")}")
    entries = history_size(me, "Parking")
    report_working(desk, fine_online)
    expect offered(desk) == ["You reported 1 option as working.", "Undo"]
    expect verdict(visitor) == ["Do it all online"]

    desk.click("Undo")
    expect state_of(desk, fine_online) == [
      "Not working",
      "Our card payment provider is down.",
      "Expected back Mar 1, 2027, 1:00 PM (UTC time)",
      "Reported 1 hour ago",
    ]
    expect verdict(visitor) == ["Do it all by phone"]
    expect history_size(me, "Parking") == entries + 2
    expect desk.texts(css("tbody td"))[..10].chunks(5).map(row => row.join(" / ")) == [
      "Pay a parking ticket: Pay the fine / Online / Undo Back to Not working Our card payment provider is down. / Portal editor / Mar 1, 2027, 10:00 AM",
      "Pay a parking ticket: Pay the fine / Online / Working / Portal editor / Mar 1, 2027, 10:00 AM",
    ]
  })
}

test "routes, the count and the editor's list follow an undo" {
  play(() => {
    me = sample_at_ten()
    desk = sample_desk(me, "Records")
    (list, editor) = (open_tab("/"), me.open_tab("/editor", browser: "laptop"))
    visitor = open_tab("/tasks/{sample_task("Change your address")}")
    options =
      ["online", "by phone"].map(it => Text("Change your address: Give your new address {it}"))
    report_outage(desk, options.map(it => it[..]))
    expect offered(desk) == ["You reported an outage on 2 options.", "Undo"]
    wait(2s)
    expect editor.texts(css(".blocked h3")).sorted()
      == ["Change your address", "Order a birth certificate"]
    expect list.is_visible("You can finish 4 of 6 tasks today")

    desk.click("Undo")
    wait(2s)
    for option in options {
      expect state_of(desk, option) == ["Working", "Reported 1 hour ago"]
    }

    expect verdict(visitor) == ["Do it all online"]
    expect visitor.texts(css(".way-in > small")) == List.filled(2, "Confirmed working 1 hour ago")
    expect list.is_visible("You can finish 5 of 6 tasks today")
    expect editor.texts(css(".blocked h3")) == ["Order a birth certificate"]
  })
}

test "an option's first report can be undone, and then sent again" {
  play(() => {
    me = sample_at_ten()
    desk = sample_desk(me, "Housing")
    (id, option) = (sample_task("Request a repair"), "Request a repair: Agree a price by phone")
    me.send(Server.tasks.add_step(id, step("Agree a price", [:phone])))
    visitor = open_tab("/tasks/{id}")
    wait(1s)
    report_working(desk, option)
    expect verdict(visitor) == ["Do it all by phone"]

    desk.click("Undo")
    expect state_of(desk, option) == ["Not confirmed"]
    expect desk.texts(css("tbody td"))[2] == "Undo Back to Not confirmed"
    expect verdict(visitor) == ["You can't finish this right now"]
    expect me.send(Server.overview.blocked()).any(it => it.task.id == id)
    report_working(desk, option)
    expect verdict(visitor) == ["Do it all by phone"]
  })
}

test "an undo leaves alone the outage that its report left alone" {
  play(() => {
    me = sample_at_ten()
    desk = sample_desk(me, "Housing")
    (entries, before) = (history_size(me, "Housing"), desk.texts(css(".tile")))
    booking = "Apply for help with rent: Book an interview online"
    calendar = state_of(desk, booking)
    desk.click("All online")
    desk.click("Report outage")
    desk.click("Uploads are failing.")
    send_dialog(desk, note: "The site is down.")
    expect offered(desk) == ["You reported an outage on 5 options. The site is down.", "Undo"]
    expect state_of(desk, booking) == calendar

    desk.click("Undo")
    expect desk.count(css(".for-online.is-working")) == 4 and desk.texts(css(".tile")) == before
    expect desk.texts(css(".outage-note"))
      == ["Uploads are failing.", "The booking calendar won't load."]
    history = me.send(Server.history.recent(service_id_of(me, "Housing")))
    expect history.size == entries + 10
    expect history[..10].all(it => it.step_title != "Book an interview")
  })
}

test "an outage comes back even if its estimate has passed" {
  set_time_limit(5m)
  play(() => {
    desk = sample_desk(sample_at_ten(), "Parking")
    set_clock("01T12:50")
    report_working(desk, fine_online)
    wait(20m)
    desk.click("Undo")
    expect state_of(desk, fine_online)[..3]
      == ["Not working", "Our card payment provider is down.", "Taking longer than expected"]
  })
}

test "only my own last report is offered, and it's undone once if the reply is lost" {
  play(() => {
    me = sample_at_ten()
    desk = sample_desk(me, "Parking")
    (other, entries) = (colleague_at_parking(me), history_size(me, "Parking"))
    report_outage(desk, [ticket_by_phone])
    report_outage(desk, [address_at_counter])
    wait(1s)
    expect not other.is_visible("Undo")

    desk.set_network(each(:ok, :lost_reply(1), :repeat(5s)))
    desk.click("Undo")
    expect becomes_true(10s, () => desk.is_visible("Undid your report on 1 option."))
    wait(45s)
    expect [ticket_by_phone, address_at_counter].map(it => state_of(desk, it)[0])
      == ["Not working", "Working"]
    expect offered(desk).is_empty() and history_size(me, "Parking") == entries + 3
  })
}

test "the desk says why an undo is refused" {
  play(() => {
    me = sample_at_ten()
    desk = sample_desk(me, "Parking")
    report_working(desk, fine_online)
    report_outage(colleague_at_parking(me), [fine_online])
    desk.click("Undo")
    expect desk.is_visible(
      "Nothing was undone, because there's a newer report on “Pay the fine” online."
    )
    expect state_of(desk, fine_online) == ["Not working", "Reported now"]
  })
}

type Departure = change_service | leave | reload

test "the offer stays until I change service, leave or reload" {
  set_time_limit(5m)
  play(() => {
    desk = sample_desk(sample_at_ten(), "Parking")
    report_working(desk, fine_online)
    desk.click("All phone")
    report_outage(desk, [], back_by: "2027-03-01T08:00")
    expect desk.is_visible("That time has already passed.")
    desk.click("Cancel")
    desk.click("Clear")
    wait(2m)
    expect offered(desk) == ["You reported 1 option as working.", "Undo"]
      and desk.is_enabled("Undo")

    match each(Departure.all) {
      :change_service => for name in ["Housing", "Parking"] { desk.click(name) }
      :leave => {
        desk.click("Tasks")
        desk.back()
      }
      :reload => desk.reload()
    }

    expect desk.texts(css("h1")) == ["Parking desk"] and offered(desk).is_empty()
  })
}

test "Undo waits for a slow report, and is then for that one" {
  play(() => {
    desk = sample_desk(sample_at_ten(), "Parking")
    report_outage(desk, [ticket_by_phone])
    desk.set_network(:late_request(1s))
    report_working(desk, fine_online)
    expect desk.is_disabled("Undo")
    wait(5s)
    desk.click("Undo")
    expect [fine_online, ticket_by_phone].all(it => state_of(desk, it)[0] == "Not working")
  })
}

test "a report that's saved as the network fails is offered, even if its dialog was closed" {
  play(() => {
    desk = sample_desk(sample_at_ten(), "Parking")
    report_working(desk, fine_online)
    desk.set_network(:lost_reply(1000))
    report_outage(desk, [ticket_by_phone])
    wait(40s)
    desk.click("Cancel")
    expect desk.count(css("dialog .affected")) == 0 and desk.is_disabled("Undo")
    desk.set_network(:ok)
    wait(1m)
    expect offered(desk) == ["You reported an outage on 1 option.", "Undo"]
    desk.click("Undo")
    expect [fine_online, ticket_by_phone].all(it => state_of(desk, it)[0] == "Working")
  })
}

test "a slow undo doesn't take away the offer for the next report" {
  play(() => {
    desk = sample_desk(sample_at_ten(), "Parking")
    report_working(desk, fine_online)
    desk.set_network(:late_request(1s))
    desk.click("Undo")
    desk.set_network(:ok)
    report_outage(desk, [ticket_by_phone])
    wait(5s)
    expect offered(desk) == ["You reported an outage on 1 option.", "Undo"]
  })
}
