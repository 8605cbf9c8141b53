// Where a visitor rules channels out. What's ruled out lasts as long as their tab. It's shown in
// the address, as in ?without=online-phone, so that a helper can send someone a route that suits
// them.
import browser
import icons { Icon }
import router
import ../../share/channels { Channel }
import ./status_parts { ChannelIcon }

const storage_key = "without"

// `ruled_out` as an address spells it. It stays as it came, unknown words and all, until a box is
// pressed.
var ruled_out_text = text_at_start()
pub live ruled_out = ruled_out_by(@ruled_out_text)

// The server draws the first screen, and runs no tasks. So this stays false if the page's script is
// turned off, blocked or too new for the browser, and then only links work.
var has_started = false
pub live has_script = @has_started

// A visitor's address says what's ruled out. Other screens can load afresh too, as at a sign-in.
fn text_at_start() -> Text {
  if router.segments() is [] | ["tasks", _] { return text_in_address() }
  stored_text() else ""
}

// Back can load an older address afresh, or wake a page that the browser had set aside.
task catch_up {
  if stored_text() is some(stored) and stored != @ruled_out_text and was_loaded_by_back() {
    @ruled_out_text = stored
  }

  store_text()
  loop {
    await Window.wait_for(["pageshow"])
    if stored_text() is some(stored) { @ruled_out_text = stored }
  }
}

// Forward counts too. `router.arrival` takes either for a pasted address.
fn was_loaded_by_back() -> Bool {
  loading = window.performance.get_entries_by_type("navigation").first()
  loading?.as<PerformanceNavigationTiming>()?.type == :back_forward
}

fn text_in_address() -> Text { router.query("without") else "" }

pub fn is_in_address() -> Bool { text_in_address() == @ruled_out_text }

fn stored_text() -> Text? { Storage.get(:tab, storage_key) }

fn store_text() { _ = Storage.set(:tab, storage_key, @ruled_out_text) }

pub fn toggle(channel: Channel) {
  @ruled_out_text = toggled(@ruled_out_text, channel)
  store_text()
}

pub fn ruled_out_by(text: Str) -> List<Channel> {
  Channel.all.filter(channel => text.split('-').list().has(channel.name))
}

fn toggled(text: Str, channel: Channel) -> Text {
  before = ruled_out_by(text)
  Channel.all.filter(it => before.has(it) != (it == channel)).map(it => it.name).join("-")
}

// Link to a visitor's screen by these, so that what's ruled out also reaches a new tab.
pub fn home_link() -> Href {
  if @ruled_out_text.is_empty() { "/" } else { "/?without={@ruled_out_text}" }
}

pub fn task_link(id: Str) -> Href {
  if @ruled_out_text.is_empty() { "/tasks/{id}" } else { "/tasks/{id}?without={@ruled_out_text}" }
}

// Does what `toggle` does, with no script.
pub fn toggle_link(channel: Channel) -> Href {
  router.with_current_query("?without={toggled(@ruled_out_text, channel)}")
}

table box_label(channel: Channel) -> Str {
  :online  => "I can't go online"
  :phone   => "I can't use the phone"
  :counter => "I can't get to a counter"
}

// `in_address` is the screen's `without` parameter, which this keeps up to date.
pub view ChannelPicker(edit in_address: Text) {
  task show_in_address {
    restart on @ruled_out_text, @in_address

    @in_address = @ruled_out_text
  }

  // The script first takes over the screen as it was drawn, which keeps a search that's been typed.
  task start {
    await sleep(0ms)
    @has_started = true
  }

  <fieldset class="channel-picker">
    <legend>"Is there a way that you can't use?"</legend>
    for channel in Channel.all {
      is_ticked = @ruled_out.has(channel)
      if @has_script {
        <label class="choice via-{channel.name}" class.ticked={is_ticked}>
          <input type="checkbox" checked={is_ticked} on.change={toggle(channel)}/>
          {box_label(channel)}
          <ChannelIcon channel={channel}/>
        </label>
      } else {
        // A real box could be ticked while the route beside it stayed the same.
        <a
          class="choice via-{channel.name}"
          class.ticked={is_ticked}
          href={toggle_link(channel)}
          rel="nofollow"
        >
          <span class="box">
            <Icon name={if is_ticked { icons.square_check } else { icons.square }}/>
          </span>
          {box_label(channel)}
          if is_ticked {
            <span class="sr-only">" (ruled out, select to allow it again)"</span>
          }
          <ChannelIcon channel={channel}/>
        </a>
      }
    }
  </fieldset>
}
