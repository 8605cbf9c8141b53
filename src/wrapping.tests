// How long text is laid out on a phone. These need Chromium.
import test_tabs { css, open_tab }
import server/scenarios
import ../share/catalog { StepDetails }
import ./main { play }
import ./tasks { add_draft, publish, step }
import ./town { confirm_all, new_town }

with scenarios, test_tabs

test "guidance keeps its lines, and a long title wraps" {
  play(() => {
    town = new_town()
    id = add_draft(town.editor, town.parking, "W".repeat(60), [
      StepDetails { ..step("Apply", [:online]), guidance: "Bring:" },
      StepDetails { ..step("Collect", [:online]), guidance: "Bring:\nID\nA bill" },
    ])
    publish(town.editor, id)
    confirm_all(town.ann, id)

    tab = open_tab("/")
    tab.resize(390, 800)
    expect not tab.overflows_horizontally(css("html"))
    tab.visit("/tasks/{id}")
    [one_line, three_lines] =
      tab.bounding_boxes(css(".directions > p")) else panic("there are two steps")
    expect (three_lines.height / one_line.height).round() == 3.0
    expect not tab.overflows_horizontally(css("html"))
  })
}
