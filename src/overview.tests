import test_tabs { css }
import server/scenarios { becomes_true }
import ./helpers/editing { add_draft, publish, step }
import ./helpers/town { broken, working_town }
import ./main { play }

with scenarios, test_tabs

test "the editor sees a task lose its last route, and get it back" {
  play(() => {
    town = working_town()
    town.permit.report("Pay", :online, broken)
    tab = town.editor.open_tab("/editor")
    expect tab.is_visible("Every published task has a working route.")

    town.permit.report("Pay", :phone, broken)
    expect becomes_true(5s, () => tab.texts(css(".blocked h3")) == ["Renew a permit"])
    expect tab.texts(css(".blocked h4")) == ["Stuck at “Pay”"]
    expect tab.is_visible("Parking · Ask ann")
    expect tab.texts(css("nav .badge")) == ["1 with no route"]

    town.permit.report("Pay", :online, :working)
    expect becomes_true(5s, () => tab.count(css(".blocked, nav .badge")) == 0)
  })
}

test "the figures leave out drafts, and the table has the worst tasks first" {
  play(() => {
    town = working_town()
    for title in ["Apply", "Pay", "Collect"] { town.permit.report(title, :online, broken) }
    _ = add_draft(town.editor, town.parking, "Appeal", [step("Write", [:online])])
    steps = [step("Ask", [:online, :phone]), step("Pay", [:online, :phone])]
    publish(town.editor, add_draft(town.editor, town.parking, "Suspend a bay", steps))

    tab = town.editor.open_tab("/editor")
    expect tab.texts(css(".stats dd")) == ["2", "1", "3", "4"]
    expect tab.texts(css(".blocked h3")) == ["Suspend a bay"]
    expect tab.texts(css("tbody td")).chunks(6).map(row => row.join(", ")) == [
      "Suspend a bay, Parking, No working route, 0, 0, 4",
      "Renew a permit, Parking, Some outages, 4, 3, 0",
      "Appeal, Parking, Draft, 0, 0, 1",
    ]
  })
}

test "staff aren't offered the overview, and can't open it" {
  play(() => {
    tab = working_town().ann.open_tab("/editor")
    expect not tab.is_visible("Overview")
    expect tab.texts(css("h1")) == ["You don't have permission to do that."]
  })
}
