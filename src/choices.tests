// What a visitor has ruled out, as they move about the site.
import test_tabs { css, open_tab }
import server/scenarios
import ./main { play }
import ./sample { load_sample }

with scenarios, test_tabs

const no_counter = "I can't get to a counter"

test "what's ruled out survives Back and the site's name" {
  play(() => {
    _ = load_sample()
    tab = open_tab("/")
    tab.click("Renew a parking permit")
    tab.click(no_counter)
    tab.back()
    expect tab.is_checked(no_counter) and tab.address() == "/?without=counter"
    expect tab.is_visible("You can finish 4 of 6 tasks")

    tab.click("Renew a parking permit")
    tab.click("Another Way to Apply")
    expect tab.is_checked(no_counter) and tab.address() == "/?without=counter"

    tab.click("Renew a parking permit")
    tab.click(no_counter)
    tab.back()
    expect not tab.is_checked(no_counter) and tab.address() == "/"
  })
}
