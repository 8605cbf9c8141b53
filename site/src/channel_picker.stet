// Where a visitor rules channels out. The choice lasts as long as their tab. It's shown in the
// address, as in ?without=online-phone, so that a helper can send someone a route that suits them.
import browser
import icons { Icon }
import router
import ../../share/channels { Channel }
import ./status_parts { ChannelIcon }

const storage_key = "without"

var choice = first_choice()
pub live ruled_out = ruled_out_by(@choice)

// The server draws the first screen, and runs no tasks. So this stays false if the page's script is
// turned off, blocked or too new for the browser, and then only links work.
var has_started = false
pub live has_script = @has_started

// A visitor's address sets the choice. Other screens can load afresh too, as at a sign-in.
fn first_choice() -> Text {
  if router.segments() is [] | ["tasks", _] { return choice_in_address() }
  stored_choice() else ""
}

// Back can load an older address afresh, or wake a page that the browser had set aside.
task catch_up {
  if stored_choice() is some(stored) and stored != @choice and was_loaded_by_back() {
    @choice = stored
  }

  store_choice()
  loop {
    await Window.wait_for(["pageshow"])
    if stored_choice() is some(stored) { @choice = stored }
  }
}

// Forward counts too. `router.arrival` takes either for a pasted address.
fn was_loaded_by_back() -> Bool {
  loading = window.performance.get_entries_by_type("navigation").first()
  loading?.as<PerformanceNavigationTiming>()?.type == :back_forward
}

fn choice_in_address() -> Text { router.query("without") else "" }

pub fn is_in_address() -> Bool { choice_in_address() == @choice }

fn stored_choice() -> Text? { Storage.get(:tab, storage_key) }

fn store_choice() { _ = Storage.set(:tab, storage_key, @choice) }

pub fn toggle(channel: Channel) {
  @choice = toggled(@choice, channel)
  store_choice()
}

pub fn ruled_out_by(without: Str) -> List<Channel> {
  Channel.all.filter(channel => without.split('-').list().has(channel.name))
}

fn toggled(without: Str, channel: Channel) -> Text {
  before = ruled_out_by(without)
  Channel.all.filter(it => before.has(it) != (it == channel)).map(it => it.name).join("-")
}

// Link to a visitor's screen by these, so that the choice also reaches a new tab.
pub fn home_link() -> Href {
  if @choice.is_empty() { "/" } else { "/?without={@choice}" }
}

pub fn task_link(id: Str) -> Href {
  if @choice.is_empty() { "/tasks/{id}" } else { "/tasks/{id}?without={@choice}" }
}

// Does what `toggle` does, with no script.
pub fn toggle_link(channel: Channel) -> Href {
  router.with_current_query("?without={toggled(@choice, channel)}")
}

table refusal(channel: Channel) -> Str {
  :online  => "I can't go online"
  :phone   => "I can't use the phone"
  :counter => "I can't get to a counter"
}

// `without` is the screen's own parameter, which this keeps up to date.
pub view ChannelPicker(edit without: Text) {
  task show_in_address {
    restart on @choice, @without

    @without = @choice
  }

  // The script first takes over the screen as it was drawn, which keeps a search that's been typed.
  task start {
    await sleep(0ms)
    @has_started = true
  }

  <fieldset class="channel-picker">
    <legend>"Is there a way that you can't use?"</legend>
    for channel in Channel.all {
      is_ticked = @ruled_out.has(channel)
      if @has_script {
        <label class="choice via-{channel.name}" class.ticked={is_ticked}>
          <input type="checkbox" checked={is_ticked} on.change={toggle(channel)}/>
          {refusal(channel)}
          <ChannelIcon channel={channel}/>
        </label>
      } else {
        // A real box could be ticked while the route beside it stayed the same.
        <a
          class="choice via-{channel.name}"
          class.ticked={is_ticked}
          href={toggle_link(channel)}
          rel="nofollow"
        >
          <span class="box">
            <Icon name={if is_ticked { icons.square_check } else { icons.square }}/>
          </span>
          {refusal(channel)}
          if is_ticked {
            <span class="sr-only">" (ruled out, select to allow it again)"</span>
          }
          <ChannelIcon channel={channel}/>
        </a>
      }
    }
  </fieldset>
}
