// One task, with the best route for this visitor or the reason that there's none.
import icons { Icon }
import locale
import ../../share/channels { Channel }
import ../../share/legs
import ../../share/status { StepStatus, TaskStatus }
import ../../src/visitors
import ./channel_picker { ChannelPicker, home_link, ruled_out_by, toggle }
import ./layout { Layout }
import ./route_map { RouteMap }

view TaskScreen(id: Text, edit without: Text = "") at "/tasks/{id}" in Layout {
  live advice = await Server.visitors.route(id, ruled_out_by(@without))
  live ruled_out = channel_picker.ruled_out
  live shown = @advice.task

  <title>{@shown.title}</title>
  <a class="back-link" href={home_link()}><Icon name={icons.arrow_left}/>"All tasks"</a>
  <hgroup>
    <p class="eyebrow">{@shown.service_name}</p>
    <h1>{@shown.title}</h1>
    <p>{@shown.summary}</p>
  </hgroup>
  <div class="with-sidebar">
    <aside class="stack">
      <ChannelPicker without={edit @without}/>
      <small class="muted">
        "This page updates as staff report what's working. Check the opening hours before you call or set out."
      </small>
      <button class="wide-only" on.click={Window.print()}>
        <Icon name={icons.printer}/>"Print these steps"
      </button>
    </aside>
    <div class="stack roomy">
      // The last answer stays until the next arrives, and may use what's just been ruled out.
      is_current = @advice.ruled_out == @ruled_out
      <div role="status">
        if not is_current {
          <div class="verdict">
            <h2>"Finding your route…"</h2><p>"This should only take a moment."</p>
          </div>
        } else if @advice.route is some(route) {
          <div class="verdict has-route">
            <h2>{legs.headline(route)}</h2>
            <p>"{legs.summary(route)}"</p>
          </div>
        } else {
          <NoRoute shown={@shown} ruled_out={@ruled_out} on.allow={toggle(value)}/>
        }
      </div>
      <RouteMap
        steps={@shown.steps}
        route={if is_current { @advice.route else [] } else { [] }}
        ruled_out={@ruled_out}
      />
    </div>
  </div>
}

view NoRoute(shown: TaskStatus, ruled_out: [Channel], on.allow: Channel) {
  <div class="verdict no-route">
    if shown.standing() is :blocked {
      <h2>"You can't finish this right now"</h2>
      <p>"There's no working way to do {titles(shown.blocked_steps([]))}."</p>
    } else {
      <h2>"There's no route with the ways that you can use"</h2>
      <p>"You've ruled out every working way to do {titles(shown.blocked_steps(ruled_out))}."</p>
      <div class="row">
        for channel in ruled_out
            if shown.blocked_steps(ruled_out.filter(it => it != channel)).is_empty() {
          <button on.click={on.allow(channel)}>"Allow steps {channel.phrase}"</button>
        }
      </div>
    }
  </div>
}

fn titles(steps: [StepStatus]) -> Text { locale.list(steps.map(step => "“{step.title}”")) }
