// What a visitor has ruled out, as they move about the site.
import test_tabs { BrowserTab, css, open_tab }
import server/scenarios
import ../share/channels { Channel }
import ./helpers/sample_town { load_sample }
import ./helpers/town { Town, working_town }
import ./main { play }

with scenarios, test_tabs

const no_counter = "I can't get to a counter"

test "what's ruled out survives Back and the site's name" {
  play(() => {
    _ = load_sample()
    tab = open_tab("/")
    tab.click("Renew a parking permit")
    tab.click(no_counter)
    tab.back()
    expect tab.is_checked(no_counter) and tab.address() == "/?without=counter"
    expect tab.is_visible("You can finish 4 of 6 tasks today")

    tab.click("Renew a parking permit")
    tab.click("Another Way to Apply")
    expect tab.is_checked(no_counter) and tab.address() == "/?without=counter"

    tab.click("Renew a parking permit")
    tab.click(no_counter)
    tab.back()
    expect not tab.is_checked(no_counter) and tab.address() == "/"
  })
}

test "a pasted address sets its own choice, which then survives Back" {
  play(() => {
    town = working_town()
    tab = open_tab("/?without=counter")
    query = each("", "?without=phone")
    tab.visit("/tasks/{town.permit.id}{query}")
    expect not tab.is_checked(no_counter)
    tab.back()
    expect tab.address() == "/{query}" and not tab.is_checked(no_counter)
  })
}

test "reloading a withdrawn task's older address doesn't bring its choice back" {
  play(() => {
    tab = open_tab("/tasks/gone")
    tab.click("See all tasks")
    tab.click(no_counter)
    tab.back()
    tab.reload()
    tab.click("See all tasks")
    expect tab.is_checked(no_counter)
  })
}

test "what's ruled out survives a link that loads the page afresh" {
  play(() => {
    tab = open_tab("/")
    tab.click(no_counter)
    tab.click("Staff sign-in")
    tab.click("Forgot your password?")
    tab.click("Another Way to Apply")
    expect tab.is_checked(no_counter) and tab.address() == "/?without=counter"
  })
}

type Screen = list | task | withdrawn_task

// `follow` takes any of the screen's links within the site, so it will find those that are added.
type Move =
  | tick(Channel)
  | follow(link: u8)
  | back
  | forward
  | reload
  | paste(Screen, ruled_out: Channel?)

type Moves = List<Move> where it.size <= 12

test "the latest choice holds wherever someone goes" (
  first: Channel,
  moves: Moves,
  is_editor: Bool,
) {
  set_time_limit(5m)
  play(() => {
    town = working_town()
    tab = if is_editor { town.editor.open_tab("/") } else { open_tab("/") }
    var visit = Visit {}
    visit.make(:tick(first), tab, town)
    for move in moves {
      visit.make(move, tab, town)
      visit.compare(tab, town)
    }

    tab.click("Another Way to Apply")
    visit.compare(tab, town)
  })
}

// `behind` and `ahead` count the steps in the tab's history.
data Visit { ruled_out: List<Channel> = [], behind: Int = 0, ahead: Int = 0 }

fn Visit.make(edit self, move: Move, tab: BrowserTab, town: Town) {
  from = tab.address()
  match move {
    :tick(channel) if tab.is_visible(no_counter) => {
      tab.click(css(".channel-picker .via-{channel.name} input"))
      @ruled_out = Channel.all.filter(it => @ruled_out.has(it) != (it == channel))
    }
    :follow(link) => {
      links = Set.of(tab.texts(css("a[href^='/']"))).keys()
      tab.click(css("a[href^='/']", text: links[Int(link) % links.size]))
    }
    :back if @behind > 0 => {
      tab.back()
      (@behind, @ahead) = (@behind - 1, @ahead + 1)
    }
    :forward if @ahead > 0 => {
      tab.forward()
      (@behind, @ahead) = (@behind + 1, @ahead - 1)
    }
    :reload => tab.reload()
    :paste(screen, channel) => {
      @ruled_out = Channel.all.filter(it => channel == it)
      path: Text = match screen {
        :list => "/"
        :task => "/tasks/{town.permit.id}"
        :withdrawn_task => "/tasks/gone"
      }

      tab.visit(path + @query())
    }
    else => {}
  }

  if move is :follow(_) | :paste(_, _) and tab.address() != from {
    (@behind, @ahead) = (@behind + 1, 0)
  }
}

fn Visit.query(self) -> Text {
  if @ruled_out.is_empty() { "" } else { "?without={@ruled_out.map(it => it.name).join("-")}" }
}

fn Visit.compare(self, tab: BrowserTab, town: Town) {
  // So does a link that's opened in another tab.
  expect tab.attribute(css(".brand"), "href") == "/{@query()}"
  if not tab.is_visible(no_counter) { return }
  expect Channel.all.filter(it => tab.is_checked(css(".channel-picker .via-{it.name} input")))
    == @ruled_out
  expect tab.address() == "/{@query()}" or tab.address() == "/tasks/{town.permit.id}{@query()}"
  for channel in @ruled_out {
    expect tab.count(
      css(":is(.preview, .taken, .way-in).via-{channel.name}, .preview .via-{channel.name}")
    ) == 0
  }

  expect not tab.has_text(css("main"), "Finding your")
}
