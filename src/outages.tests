// Reports on a selection whose options don't all have the same outage.
import test_tabs { css, open_tab }
import server/scenarios { anonymous, wait }
import ../share/status { OptionStatus }
import ./main { play }
import ./sample { load_sample }
import ./history
import ./services
import ./visitors

with scenarios, test_tabs

const card_outage = "Our card payment provider is down."

test "ending the website's outage leaves the payments down" {
  play(() => {
    editor = load_sample()
    parking = editor.send(Server.services.list())[1].id
    payments = online_payments()
    wait(1h)
    tab = editor.open_tab("/desk?service={parking}")
    history_size = editor.send(Server.history.recent(parking)).size

    tab.click("All online")
    tab.click("Report outage")
    tab.type(css("textarea"), "The website is down.")
    tab.click("Send report")
    expect tab.count(css(".tile .outage-note", text: card_outage)) == 2
    expect tab.count(css(".tile .outage-note", text: "The website is down.")) == 4

    tab.click("All online")
    tab.click("Report working")
    expect tab.texts(css(".outage label")) == ["The website is down.", card_outage]
    expect tab.texts(css(".outage:last-of-type li"))
      == ["Renew a parking permit: Pay the fee online", "Pay a parking ticket: Pay the fine online"]
    expect tab.count(css("dialog :checked")) == 0 and tab.is_disabled("Send report")
    tab.click("The website is down.")
    tab.click("Send report")
    expect tab.count(css(".for-online.is-working")) == 4 and online_payments() == payments
    expect editor.send(Server.history.recent(parking)).size == history_size + 8
    visitor = open_tab("/")
    visitor.click("Pay a parking ticket")
    expect visitor.is_visible("Do it all by phone")

    tab.click("Renew a parking permit: Pay the fee online")
    tab.click("Pay a parking ticket: Pay the fine online")
    tab.click("Report working")
    expect tab.count(css(".for-online.is-working")) == 6
  })
}

fn online_payments() -> List<OptionStatus> {
  steps = anonymous().send(Server.visitors.all_routes([])).flat_map(it => it.task.steps)
  steps.filter(it => it.title.starts_with("Pay the")).filter_map(it => it.option(:online))
}
