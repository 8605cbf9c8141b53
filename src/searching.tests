// Searching the tables by what their rows show.
import test_tabs { BrowserTab, css }
import text_search
import server/scenarios { TestClient, wait }
import ../share/channels { Channel }
import ./helpers/accounts { id_of, invited }
import ./helpers/at_desk { report_outage, report_working }
import ./helpers/editing { add_draft, step }
import ./helpers/sample_town { load_sample, sample_desk, ticket_by_phone }
import ./main { play }
import ./people
import ./roles { Role }
import ./services

with scenarios, test_tabs

// These cells of each row that's found.
fn search(tab: BrowserTab, words: Str, cells: Str) -> List<Text> {
  tab.type(css("[type=search]"), words)
  wait(1s)
  tab.texts(css("tbody td:is({cells})"))
}

test "the desk finds its outages by “Not working”, and its undos by “Undo”" {
  play(() => {
    tab = sample_desk(load_sample(), "Parking")
    expect search(tab, "Not working", ":nth-child(1), :nth-child(2)") == [
      "Pay a parking ticket: Pay the fine",
      "Online",
      "Renew a parking permit: Pay the fee",
      "Online",
    ]

    report_working(tab, ticket_by_phone)
    tab.click(css(".last-report button"))
    expect search(tab, "Undo", ":nth-child(1), :nth-child(3)")
      == ["Pay a parking ticket: Find your ticket", "Undo Back to Working"]
  })
}

test "People finds someone by their role, and by whether they're invited or disabled" {
  play(() => {
    editor = load_sample()
    editor.send(Server.people.set_disabled(invited("ann").1, true))
    editor.send(Server.people.invite("bo", "bo@example.com", :staff))
    tab = editor.open_tab("/people")
    expect search(tab, "Disabled", ":first-child") == ["ann"]
    expect search(tab, "Invited", ":first-child") == ["bo"]
    expect search(tab, "Service staff", ":first-child") == ["ann", "bo"]
  })
}

// Each table comes to have a row with every status, role and mark that it can show.
fn vary_the_sample(editor: TestClient) {
  editor.send(Server.people.set_disabled(invited("ann").1, true))
  for (name, role) in [("bo", Role.staff), ("cy", :editor), ("di", :staff)] {
    editor.send(Server.people.invite(name, "{name}@example.com", role))
  }

  editor.send(Server.people.set_disabled(id_of(editor, "di"), true))
  roads = editor.send(Server.services.add("Roads"))
  editor.send(Server.services.set_staff(roads, id_of(editor, "editor"), true))
  _ = add_draft(editor, roads, "Fix a pothole", [step("Ask", [:online, :phone, :counter])])
  tab = sample_desk(editor, "Roads")
  for channel in Channel.all {
    tab.click("All {channel.name}")
    if channel is :phone {
      tab.click("Report working")
    } else {
      report_outage(tab, [], note: "Flooded.")
    }

    if channel is :counter { tab.click(css(".last-report button")) }
    wait(1s)
  }
}

// This reads the words off the screen, so it covers any that a cell is given later. A time isn't
// searched for, and nor is a link that stands in for an empty cell.
test "each table finds a row by what any of its cells says, and by no mark that it lacks" {
  set_time_limit(5m)
  play(() => {
    editor = load_sample()
    vary_the_sample(editor)
    tab = editor.open_tab(each("/desk", "/editor", "/people"))
    if tab.is_visible(css("[role=tab]")) { tab.click("Roads") }
    rows = tab.texts(css("tbody tr"))
    marks = tab.texts(css("tbody :is(.badge, .status)"))
    expect Set.of(marks).size >= 2
    for words in Set.of(tab.texts(css("tbody td")) + marks) {
      if words.contains("2027") or words == "Choose a service" { continue }
      _ = search(tab, words, "td")
      found = tab.texts(css("tbody tr"))
      expect rows.filter(row => row.contains(words) and not found.has(row)) == []
      if marks.has(words) {
        expect found.all(row => words.words().list().all(it => text_search.contains(row, it)))
      }
    }
  })
}
