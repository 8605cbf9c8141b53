import test_tabs { BrowserTab, css, open_blank_tab, open_tab }
import server/scenarios { start, wait }
import ./helpers/accounts { invited, sign_in_by_form, signed_in }
import ./helpers/at_desk { report_outage, send_dialog }
import ./helpers/running { set_clock }
import ./helpers/sample_town { fine_online, load_sample, sample_task }
import ./main { play }
import ./overview
import ./services

test "an editor loads the sample into an empty portal, and only once" with scenarios, test_tabs {
  play(() => {
    tab = signed_in("editor").open_tab("/desk")
    tab.click("Go to the overview")
    tab.click("Load sample tasks")
    tab.click("Publish the sample")
    expect tab.texts(css(".stats dd")) == ["6", "1", "7", "0"]
    expect tab.texts(css(".blocked h4")) == ["Stuck at “Prove who you are”"]
    expect load_sample() fails e and e.message.contains("while there are no services")
  })
}

test "the sample isn't loaded if the editor cancels" with scenarios, test_tabs {
  play(() => {
    editor = signed_in("editor")
    tab = editor.open_tab("/editor")
    tab.click("Load sample tasks")
    expect editor.send(Server.services.list()).is_empty()
    expect tab.has_text(css("dialog"), "The public will see made-up numbers and outages")
    tab.click("Cancel")
    expect editor.send(Server.services.list()).is_empty()
  })
}

test "staff can't load the sample" with scenarios {
  play(() => {
    expect invited("ann").0.send(Server.sample.load()) fails e and e.kind is :forbidden
  })
}

test "the example in README.md goes as it says, whether the phone lines are open or not"
    with scenarios, test_tabs {
  play(() => {
    set_clock(each("01T10:00", "02T03:00", "02T18:00", "06T12:00"))
    desk = open_tab("/editor")
    sign_in_by_form(desk, "editor", "a-password")
    desk.click("Load sample tasks")
    desk.click("Publish the sample")
    visitor = open_tab("/")
    visitor.click("Change your address")
    expect visitor.texts(css(".verdict > *")) == ["Do it all online", "2 steps, no switches"]

    desk.click("Desk")
    desk.click("Records")
    report_outage(desk, ["Change your address: Confirm the change online"])
    wait(1s)
    expect visitor.has_text(css(".verdict"), "Do it all by phone")

    desk.click("Undo")
    wait(1s)
    expect visitor.is_visible("Do it all online")
  })
}

// ## Its opening hours

fn times(tab: BrowserTab) -> List<Text> { tab.texts(css(".verdict h2, .wait, .way-in > strong")) }

test "open pages follow a Monday from before the helplines open until they close"
    with scenarios, test_tabs {
  play(() => {
    _ = load_sample()
    set_clock("01T07:00")
    (list, tab) = (open_tab("/"), open_tab("/tasks/{sample_task("Pay a parking ticket")}"))
    at_eight = "Do this by phone today from 8 am until 6 pm"
    expect times(tab) == ["Do it all by phone", "Wait until 8 am today", at_eight, at_eight]
    expect list.is_visible("You can finish 5 of 6 tasks today")

    now = "Do this by phone now until 6 pm"
    set_clock("01T07:59")
    wait(50s)
    expect times(tab).last() == at_eight
    wait(20s)
    expect times(tab) == ["Do it all by phone", now, now]

    set_clock("01T17:59")
    wait(50s)
    expect times(tab) == ["Do it all by phone", now, now]
    expect list.is_visible("You can finish 4 of 6 tasks today")

    wait(20s)
    tuesday = "Do this by phone Tuesday, March 2 from 8 am until 6 pm"
    expect times(tab)
      == ["You can't finish this today", "Wait until Tuesday, March 2 at 8 am", tuesday, tuesday]
    expect list.is_visible("You can finish 2 of 6 tasks today")
  })
}

test "on Saturday night, an open page follows a holiday and then a report"
    with scenarios, test_tabs {
  play(() => {
    editor = load_sample()
    set_clock("06T21:00")
    tab = open_tab("/tasks/{sample_task("Renew a parking permit")}")
    (online, phone) =
      ("Do this online now", "Do this by phone Monday, March 8 from 8 am until 6 pm")
    expect times(tab) == [
      "You can't finish this today",
      online,
      online,
      "Wait until Monday, March 8 at 8 am",
      phone,
      phone,
    ]
    expect tab.texts(css(".other-option:has(.via-counter) .status"))
      == List.filled(3, "Closed until Monday, March 8 at 9 am")
    expect editor.send(Server.overview.blocked()).map(it => it.task.title)
      == ["Order a birth certificate"]

    editing = editor.open_tab("/services")
    editing.click("Timetables of Parking")
    editing.click("Edit Helpline")
    editing.click("Add a closed date")
    editing.type("Closed date 1", "2027-03-08")
    editing.click("Save timetable")
    wait(1s)
    counter = "Do this at a counter Monday, March 8 from 9 am until 4:30 pm"
    expect times(tab)[1..] == [
      "Wait until Monday, March 8 at 9 am",
      counter,
      counter,
      counter,
      "Do this online Monday, March 8 from 9 am",
    ]

    editing.visit("/desk")
    editing.click("Parking")
    editing.click("Renew a parking permit: Pay the fee online")
    editing.click("Report working")
    wait(1s)
    expect times(tab) == ["Do it all online", online, online, online, online]
  })
}

test "the route's own option is just closed now, and another says when it opens"
    with scenarios, test_tabs {
  play(() => {
    _ = load_sample()
    set_clock("02T07:00")
    tab = open_blank_tab()
    tab.set_time_zone("Asia/Tokyo")
    tab.visit("/tasks/{sample_task("Apply for help with rent")}")
    expect times(tab)[1] == "Wait until 9 am today"
    expect tab.texts(css("li:last-child .way-in > :is(strong, .closed)"))
      == ["Do this by phone today from 9 am until 6 pm", "Closed now"]
    expect tab.texts(css("li:first-child .other-option:has(.via-phone) .status"))
      == ["Closed until 8 am today"]
  })
}

test "an estimate is shown and typed in the device's zone, and names it" with scenarios, test_tabs {
  play(() => {
    _ = load_sample()
    start(["TIME_ZONE=America/New_York"])
    set_clock("01T10:00")
    address: Text = "/tasks/{sample_task("Pay a parking ticket")}"
    (visitor, desk) = (open_tab(address), open_blank_tab("tokyo"))
    desk.set_time_zone("Asia/Tokyo")
    desk.visit(address)
    expect estimates(desk) == ["Expected back Mar 1, 2027, 10:00 PM (Asia/Tokyo time)"]

    desk.visit("/desk")
    desk.type("Email", "editor@example.com")
    desk.type("Password", "a-password")
    desk.click("Sign in")
    desk.click("Parking")
    desk.click(fine_online)
    desk.click("Report outage")
    expect desk.value(css("[name=back_by]")) == "2027-03-01T22:00"
    expect desk.has_text(css("label:has([name=back_by])"), "Expected back, in Asia/Tokyo time")
    send_dialog(desk, back_by: "2027-03-01T23:30")
    wait(1s)
    expect estimates(visitor) == ["Expected back Mar 1, 2027, 2:30 PM (UTC time)"]
  })
}

fn estimates(tab: BrowserTab) -> List<Text> { tab.texts(css(".estimate")) }

test "a visitor in Tokyo is told New York's hours, before and after its clocks change"
    with scenarios, test_tabs {
  play(() => {
    _ = load_sample()
    start(["TIME_ZONE=America/New_York"])
    set_clock("08T12:00")
    tab = open_blank_tab()
    tab.set_time_zone("Asia/Tokyo")
    tab.visit("/tasks/{sample_task("Pay a parking ticket")}")
    expect tab.is_visible("Opening hours are in the America/New_York time zone.")
    for (at, verdict, when) in [
      ("08T12:00", "Do it all by phone", "today from 8 am until 6 pm"),
      ("09T02:00", "You can't finish this today", "Tuesday, March 9 from 8 am until 6 pm"),
      ("13T12:00", "You can't finish this today", "Monday, March 15 from 8 am until 6 pm"),
      ("15T12:00", "Do it all by phone", "now until 6 pm"),
    ] {
      set_clock(at)
      wait(5s)
      expect tab.texts(css(".verdict h2, .when")) == [verdict, when, when]
    }
  })
}
