// Which web addresses can be saved, and which addresses and numbers become links.
import test_tabs { css, open_tab }
import server/scenarios
import ../share/catalog { Offer }
import ./helpers/town { new_town, working_town }
import ./main { play }

with scenarios, test_tabs

test "a web address that can't work is refused" {
  play(() => {
    town = working_town()
    tab = town.editor.open_tab("/editor/{town.permit.id}")
    tab.click("Edit Pay")
    tab.type("Web address", each("https://", "https:///pay", "https://a.example/pay now"))
    tab.click("Save step")
    expect tab.texts(css(".field-error"))
      == ["After https://, a web address needs a letter or a digit, and no spaces."]
    expect town.permit.option("Pay", :online)?.offer.contact == "https://town.example/apply"
  })
}

test "a web address may start in capitals" {
  play(() => {
    town = working_town()
    tab = town.editor.open_tab("/editor/{town.permit.id}")
    tab.click("Edit Pay")
    tab.type("Web address", "HTTPS://a.example")
    tab.click("Save step")
    town.permit.report("Pay", :online, :working)
    tab.click("See it as a visitor")
    expect tab.attribute(css("li:nth-child(2) .way-in a"), "href") == "HTTPS://a.example"
  })
}

test "a number that ends in a bracket isn't dialed" {
  play(() => {
    town = working_town()
    for (title, contact) in [("Apply", "(202) 555-0141"), ("Pay", "555 0100 (9-5)")] {
      town.permit.set_offer(title, :phone, Offer { contact })
      town.permit.report(title, :phone, :working)
    }

    tab = open_tab("/tasks/{town.permit.id}?without=online")
    expect tab.texts(css(".via-phone .contact")) == ["(202) 555-0141", "555 0100 (9-5)"]
    expect tab.texts(css("a.contact")) == ["(202) 555-0141"]
    expect tab.attribute(css("a.contact"), "href") == "tel:2025550141"
  })
}

// ## Any address or number

table Scheme | text: Str   | is_good: Bool {
  lower      | "https://"  | true
  upper      | "HTTPS://"  | true
  mixed      | "hTtPs://"  | true
  plain      | "http://"   | false
  no_colon   | "https//"   | false
  indented   | " https://" | false
}

table Piece | text: Str   | can_begin: Bool | is_space: Bool {
  name      | "a.example" | true            | false
  digit     | "1"         | true            | false
  accented  | "é"         | true            | false
  slash     | "/"         | false           | false
  dot       | "."         | false           | false
  space     | " "         | false           | true
  no_break  | "\u{a0}"    | false           | true
}

type Pieces = List<Piece> where it.size <= 4

test "a new or changed address is saved just if it could work" (
  scheme: Scheme,
  pieces: Pieces,
  is_new_step: Bool,
) {
  set_time_limit(5m)
  play(() => {
    town = new_town()
    address = "{scheme.text}{pieces.map(it => it.text).join("")}"
    tab = town.editor.open_tab("/editor/{town.permit.id}")
    tab.click(if is_new_step { "Add step" } else { "Edit Pay" })
    if is_new_step {
      tab.type("Title", "Sign")
      tab.click("Online")
    }

    tab.type("Web address", address)
    tab.click("Save step")
    is_good =
      scheme.is_good and pieces.first()?.can_begin == true and not pieces.any(it => it.is_space)
    expect town.permit.outline().steps.any(it => it.details.online?.contact == address) == is_good
    expect tab.count(css("dialog :is(.field-error, .form-error)")) == (if is_good { 0 } else { 1 })
  })
}

test "a number's link dials just that number, and a bracketed remark gets none" {
  play(() => {
    town = working_town()
    (number, digits) = each(("555 0100", "5550100"), ("+1 (202) 555-0141", "+12025550141"))
    remark = each("", " (9-5)", "(24)")

    // A number that's copied from an address book can end in an unseen mark.
    padding = each("", " ", "\u{202c}")
    town.permit.set_offer("Pay", :phone, Offer { contact: "{number}{remark}{padding}" })
    town.permit.report("Pay", :phone, :working)
    tab = open_tab("/tasks/{town.permit.id}?without=online")
    expect tab.count(css("li:nth-child(2) .contact")) == 1
    expect tab.count(css("li:nth-child(2) a")) == (if remark.is_empty() { 1 } else { 0 })
    if remark.is_empty() {
      expect tab.attribute(css("li:nth-child(2) a"), "href") == "tel:{digits}"
    }
  })
}
