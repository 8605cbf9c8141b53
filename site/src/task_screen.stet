// One task, with the best route for this visitor or the reason that there's none.
import icons { Icon }
import locale
import ../../share/channels { Channel }
import ../../share/hours { Slot, finish_of, finishes_today }
import ../../share/hours_text
import ../../share/legs
import ../../share/status { StepStatus, TaskStatus }
import ../../src/visitors
import ./channel_picker { ChannelPicker, home_link, ruled_out_by, toggle, toggle_link }
import ./hours_parts { ZoneNote }
import ./layout { Layout }
import ./route_map { RouteMap }

view TaskScreen(id: Text, edit without: Text = "") at "/tasks/{id}" in Layout {
  live advice = await Server.visitors.route(id, ruled_out_by(@without))
  live ruled_out = channel_picker.ruled_out
  live shown = @advice.task

  <title>{@shown.title}</title>
  <a class="back-link" href={home_link()}><Icon name={icons.arrow_left}/>"All tasks"</a>
  <hgroup>
    <p class="eyebrow">{@shown.service_name}</p>
    <h1>{@shown.title}</h1>
    <p>{@shown.summary}</p>
  </hgroup>
  <div class="with-sidebar">
    <aside class="stack">
      <ChannelPicker in_address={edit @without}/>
      <small class="muted">
        if channel_picker.has_script {
          "This page updates as staff report what's working, and as lines and counters open and close."
        } else {
          "Reload this page to see what's working and open now."
        }
        " Its times don't allow for travel, or for how long each step takes."
      </small>
      <button class="wide-only" on.click={Window.print()}>
        <Icon name={icons.printer}/>"Print these steps"
      </button>
    </aside>
    <div class="stack roomy">
      // The last answer stays until the next arrives, and may use what's just been ruled out.
      is_current = @advice.ruled_out == @ruled_out
      <div class="stack">
        <div role="status">
          if not is_current {
            <div class="verdict">
              <h2>"Finding your route…"</h2><p>"This should only take a moment."</p>
            </div>
          } else if @advice.route is some(route) {
            <HasRoute route={route} slots={@advice.slots} today={@advice.hours.today}/>
          } else {
            <NoRoute shown={@shown} ruled_out={@ruled_out}/>
          }
        </div>
        <ZoneNote zone={@advice.hours.zone}/>
      </div>
      <RouteMap
        steps={@shown.steps}
        route={if is_current { @advice.route else [] } else { [] }}
        slots={if is_current { @advice.slots } else { [] }}
        hours={@advice.hours}
        ruled_out={@ruled_out}
      />
    </div>
  </div>
}

view HasRoute(route: [Channel], slots: [Slot], today: Int) {
  live finish = finish_of(slots).map(it => hours_text.day_and_time(it.reading, "from", today))

  if @finish is some(when) and not finishes_today(slots, today) {
    <div class="verdict later-route">
      <h2>"You can't finish this today"</h2>
      <p><strong>"You can finish it on {when}."</strong></p>
      <p>"{legs.headline(route)}: {legs.summary(route)}"</p>
    </div>
  } else {
    <div class="verdict has-route">
      <h2>{legs.headline(route)}</h2>
      if @finish is some(when) { <p><strong>"You can finish it {when}."</strong></p> }
      <p>"{legs.summary(route)}"</p>
    </div>
  }
}

view NoRoute(shown: TaskStatus, ruled_out: [Channel]) {
  <div class="verdict no-route">
    if shown.standing() is :blocked {
      <h2>"You can't finish this right now"</h2>
      <p>"There's no working way to do {titles(shown.blocked_steps([]))}."</p>
    } else {
      <h2>"There's no route with the ways that you can use"</h2>
      <p>"You've ruled out every working way to do {titles(shown.blocked_steps(ruled_out))}."</p>
      <div class="row">
        for channel in ruled_out
            if shown.blocked_steps(ruled_out.filter(it => it != channel)).is_empty() {
          if channel_picker.has_script {
            <button on.click={toggle(channel)}>"Allow steps {channel.phrase}"</button>
          } else {
            <a class="button" href={toggle_link(channel)}>"Allow steps {channel.phrase}"</a>
          }
        }
      </div>
    }
  </div>
}

fn titles(steps: [StepStatus]) -> Text { locale.list(steps.map(step => "“{step.title}”")) }
