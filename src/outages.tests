// Reports on a selection whose options don't all have the same outage.
import test_tabs { css, open_tab }
import server/scenarios { anonymous, wait }
import ../share/catalog { Offer }
import ../share/channels { Channel }
import ../share/findings { Finding, Outage }
import ../share/status { OptionStatus }
import ./helpers/at_desk { send_dialog }
import ./helpers/editing { service_id_of }
import ./helpers/sample_town { fine_online, load_sample }
import ./helpers/town { Town, broken, new_town, pay_online }
import ./history
import ./main { play }
import ./visitors

with scenarios, test_tabs

const card_outage = "Our card payment provider is down."

test "ending the website's outage leaves the payments down" {
  play(() => {
    editor = load_sample()
    parking = service_id_of(editor, "Parking")
    payments = online_payments()
    wait(1h)
    tab = editor.open_tab("/desk?service={parking}")
    history_size = editor.send(Server.history.recent(parking)).size

    tab.click("All online")
    tab.click("Report outage")
    expect tab.texts(css(".outage label")) == [card_outage] and not tab.is_checked(card_outage)
    expect tab.count(css(".outage li")) == 2 and tab.count(css(".affected li")) == 4
    send_dialog(tab, note: "The website is down.")
    expect tab.count(css(".tile .outage-note", text: card_outage)) == 2
    expect tab.count(css(".tile .outage-note", text: "The website is down.")) == 4

    tab.click("All online")
    tab.click("Report working")
    expect tab.texts(css(".outage label")) == ["The website is down.", card_outage]
    expect tab.texts(css(".outage:last-of-type li"))
      == ["Renew a parking permit: Pay the fee online", "Pay a parking ticket: Pay the fine online"]
    expect tab.count(css("dialog :checked")) == 0 and tab.is_disabled("Send report")
    tab.click("The website is down.")
    tab.click("Send report")
    expect tab.count(css(".for-online.is-working")) == 4 and online_payments() == payments
    expect editor.send(Server.history.recent(parking)).size == history_size + 8
    visitor = open_tab("/")
    visitor.click("Pay a parking ticket")
    expect visitor.is_visible("Do it all by phone")

    tab.click("Renew a parking permit: Pay the fee online")
    tab.click(fine_online)
    tab.click("Report working")
    expect tab.count(css(".for-online.is-working")) == 6
  })
}

test "a refusal that leaves only an outage that wasn't ticked doesn't choose it" {
  play(() => {
    town = new_town()
    town.permit.report("Pay", :online, broken)
    tab = town.ann.open_tab("/desk")
    tab.click("All online")
    tab.click("Report working")
    town.permit.set_offer("Apply", :online, Offer { contact: "https://b.example" })
    town.permit.report("Collect", :online, broken)
    wait(2s)
    tab.click("Send report")
    wait(2s)
    expect tab.count(css("dialog .tile")) == 2 and tab.is_disabled("Send report")

    // This one has the same outage as Pay, which still isn't ticked.
    tab.click(css("dialog .is-broken input"))
    tab.click("Send report")
    expect ["Apply", "Pay", "Collect"].map(
      title => town.permit.latest_report(title, :online)?.finding
    ) == [none, broken, :working]
  })
}

fn online_payments() -> List<OptionStatus> {
  steps = anonymous().send(Server.visitors.all_routes([])).flat_map(it => it.task.steps)
  steps.filter(it => it.title.starts_with("Pay the")).filter_map(it => it.option(:online))
}

// ## Any selection

table Place     | title: Str | channel: Channel {
  apply_online  | "Apply"    | :online
  apply_phone   | "Apply"    | :phone
  pay_online    | "Pay"      | :online
  collect_there | "Collect"  | :counter
}

type Trouble = cards | cards_with_estimate | no_note
type Before = unconfirmed | working | down(Trouble)

data Drawn { before: Before, is_left_out: Bool }

// A colleague reports this while the dialog is open, and Ann may then choose to replace it.
data Overtaking { place: Place, trouble: Trouble, is_replaced: Bool }

test "a report only ends or replaces the outages that were chosen" (
  options: [Drawn; 4],
  ticks: [Bool; 3],
  is_outage: Bool,
  overtaking: Overtaking?,
) with scenarios, test_tabs {
  set_time_limit(5m)
  play(() => {
    town = new_town()
    for place in Place.all {
      match options[Int(place)].before {
        :unconfirmed => {}
        :working => town.permit.report(place.title, place.channel, :working)
        :down(trouble) => town.permit.report(place.title, place.channel, trouble.finding())
      }
    }

    selected = Place.all.filter(it => not options[Int(it)].is_left_out)
    if selected.is_empty() { return }
    troubles = Set.of(selected.map(it => options[Int(it)].trouble()))
    is_asked = troubles.size > 1
    var chosen = selected.filter(place => {
      trouble = options[Int(place)].trouble() else return true
      not is_asked or ticks[Int(trouble)]
    })

    tab = town.ann.open_tab("/desk")
    for place in selected { tab.click(place.label()) }
    var expected = Place.all.map(it => it.saved(town))
    tab.click(if is_outage { "Report outage" } else { "Report working" })
    if is_outage { tab.type(css("textarea"), "Hers.") }

    var listed = List<Trouble>()
    for found in troubles {
      if is_asked and found is some(trouble) { listed.push(trouble) }
    }

    expect tab.count(css(".outage")) == listed.size and tab.count(css("dialog :checked")) == 0
    for i, trouble in listed {
      outage: Text = ".outage:nth-of-type({i + 1})"
      expect tab.texts(css("{outage} li"))
        == selected.filter(it => options[Int(it)].trouble() == trouble).map(it => it.label())
      expect tab.has_text(css(outage), "Expected back") == (trouble is :cards_with_estimate)
      if ticks[Int(trouble)] { tab.click(css("{outage} input")) }
    }

    if is_outage or is_asked {
      if overtaking is some(newer) {
        place = newer.place
        town.permit.report(place.title, place.channel, newer.trouble.finding())
        expected[Int(place)] = place.saved(town)
        wait(2s)
        if chosen.has(place) {
          tab.click("Send report")
          wait(2s)
          if newer.is_replaced {
            tab.click(css("dialog .tile input"))
          } else {
            chosen.retain(it => it != place)
          }
        }
      }

      if not chosen.is_empty() {
        tab.click("Send report")
      } else if is_asked {
        expect tab.is_disabled("Send report")
      }
    }

    hers: Finding = if is_outage {
      :broken(Outage { note: "Hers.", back_by: shared_estimate(troubles) })
    } else {
      :working
    }

    for place in chosen { expected[Int(place)] = (expected[Int(place)].0 + 1, hers) }
    expect Place.all.map(it => it.saved(town)) == expected
    expect town.ann.send(Server.history.recent(town.parking)).size == expected.sum(it => it.0)
    expect chosen.is_empty() or tab.is_visible("0 options selected")
  })
}

fn Drawn.trouble(self) -> Trouble? {
  if @before is :down(trouble) { trouble } else { none }
}

const estimate = Moment.epoch() + 600_000h

fn Trouble.finding(self) -> Finding {
  :broken(match self {
    :cards => Outage { note: "Cards." }
    :cards_with_estimate => Outage { note: "Cards.", back_by: estimate }
    :no_note => Outage {}
  })
}

// An update to one outage starts from its estimate.
fn shared_estimate(troubles: Set<Trouble?>) -> Moment? {
  if troubles.size == 1 and troubles.has(:cards_with_estimate) { estimate } else { none }
}

fn Place.label(self) -> Text { "Renew a permit: {@title} {@channel.phrase}" }

// How many reports it has had, and the latest.
fn Place.saved(self, town: Town) -> (Int, Finding?) {
  option = town.permit.option(@title, @channel) else panic("it's listed")
  (option.revision, option.report?.finding)
}
