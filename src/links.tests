// Which web addresses can be saved, and which addresses and numbers become links.
import test_tabs { css, open_tab }
import server/scenarios
import ../share/catalog { Offer }
import ./main { play }
import ./town { working_town }

with scenarios, test_tabs

test "a web address that can't work is refused" {
  play(() => {
    town = working_town()
    tab = town.editor.open_tab("/editor/{town.permit}")
    tab.click("Edit Pay")
    tab.type("Web address", each("https://", "https:///pay", "https://a.example/pay now"))
    tab.click("Save step")
    expect tab.texts(css(".field-error"))
      == ["After https://, a web address needs a letter or a digit, and no spaces."]
    expect town.option("Pay", :online)?.offer.contact == "https://town.example/apply"
  })
}

test "a web address may start in capitals" {
  play(() => {
    town = working_town()
    tab = town.editor.open_tab("/editor/{town.permit}")
    tab.click("Edit Pay")
    tab.type("Web address", "HTTPS://a.example")
    tab.click("Save step")
    town.report("Pay", :online, :working)
    tab.click("See it as a visitor")
    expect tab.attribute(css("li:nth-child(2) .way-in a"), "href") == "HTTPS://a.example"
  })
}

test "a number that ends in a bracket isn't dialed" {
  play(() => {
    town = working_town()
    for (title, contact) in [("Apply", "(202) 555-0141"), ("Pay", "555 0100 (9-5)")] {
      town.set_offer(title, :phone, Offer { contact })
      town.report(title, :phone, :working)
    }

    tab = open_tab("/tasks/{town.permit}?without=online")
    expect tab.texts(css(".via-phone .contact")) == ["(202) 555-0141", "555 0100 (9-5)"]
    expect tab.texts(css("a.contact")) == ["(202) 555-0141"]
    expect tab.attribute(css("a.contact"), "href") == "tel:2025550141"
  })
}
