// The sample, as src/sample_tasks.stet has it. Scenes load it at 9 am on Monday, March 1, 2027.
import test_tabs { BrowserTab }
import server/scenarios { TestClient, anonymous, wait }
import ../../share/channels { Channel }
import ../../share/status { OptionStatus }
import ../sample
import ../visitors
import ./accounts { signed_in }

// Some of the tiles at Parking's desk. The fine can't be paid online, and the other two work.
pub const ticket_by_phone = "Pay a parking ticket: Find your ticket by phone"
pub const fine_online = "Pay a parking ticket: Pay the fine online"
pub const address_at_counter = "Renew a parking permit: Confirm your address at a counter"

// Returns the editor who loaded it, who is then on every service's staff.
pub fn load_sample() -> TestClient {
  editor = signed_in("editor")
  editor.send(Server.sample.load())
  editor
}

// By then, its first reports are an hour old.
pub fn sample_at_ten() -> TestClient {
  editor = load_sample()
  wait(1h)
  editor
}

pub fn sample_desk(editor: TestClient, service: Str) -> BrowserTab {
  tab = editor.open_tab("/desk")
  tab.click(service)
  tab
}

pub fn sample_task(title: Str) -> Text {
  all = anonymous().send(Server.visitors.all_routes([]))
  all.first_where(it => it.task.title == title)?.task.id else panic("there's no such task")
}

// As visitors are sent it.
pub fn sample_option(step: Str, channel: Channel) -> OptionStatus {
  steps = anonymous().send(Server.visitors.all_routes([])).flat_map(it => it.task.steps)
  steps.first_where(it => it.title == step)?.option(channel) else panic("there's no such option")
}
