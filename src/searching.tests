// Searching the tables by what their rows show.
import test_tabs { BrowserTab, css }
import server/scenarios { wait }
import ./main { play }
import ./people { invited }
import ./sample { load_sample, sample_desk }

with scenarios, test_tabs

// These cells of each row that's found.
fn search(tab: BrowserTab, words: Str, cells: Str) -> List<Text> {
  tab.type(css("[type=search]"), words)
  wait(1s)
  tab.texts(css("tbody td:is({cells})"))
}

test "the desk finds its outages by “Not working”, and its undos by “Undo”" {
  play(() => {
    tab = sample_desk(load_sample(), "Parking")
    expect search(tab, "Not working", ":nth-child(1), :nth-child(2)") == [
      "Pay a parking ticket: Pay the fine",
      "Online",
      "Renew a parking permit: Pay the fee",
      "Online",
    ]

    tab.click("Pay a parking ticket: Find your ticket by phone")
    tab.click("Report working")
    tab.click(css(".last-report button"))
    expect search(tab, "Undo", ":nth-child(1), :nth-child(3)")
      == ["Pay a parking ticket: Find your ticket", "Undo Back to Working"]
  })
}

test "People finds someone by their role, and by whether they're invited or disabled" {
  play(() => {
    editor = load_sample()
    editor.send(Server.people.set_disabled(invited("ann").1, true))
    editor.send(Server.people.invite("bo", "bo@example.com", :staff))
    tab = editor.open_tab("/people")
    expect search(tab, "Disabled", ":first-child") == ["ann"]
    expect search(tab, "Invited", ":first-child") == ["bo"]
    expect search(tab, "Service staff", ":first-child") == ["ann", "bo"]
  })
}
