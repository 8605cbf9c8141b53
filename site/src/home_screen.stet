// The first screen, where a visitor finds their task.
import icons { Icon }
import locale
import text_search
import ../../share/hours { finish_of, finishes_today }
import ../../share/hours_text
import ../../share/legs
import ../../share/status { TaskStatus }
import ../../src/advice { Advice }
import ../../src/visitors
import ./channel_picker { ChannelPicker, ruled_out_by, task_link }
import ./hours_parts { ZoneNote }
import ./layout { Layout }
import ./status_parts { ChannelTag, StandingBadge }

view HomeScreen(edit search: Text = "", edit without: Text = "") at "/" in Layout {
  live all_routes = await Server.visitors.all_routes(ruled_out_by(@without))
  live found = matching(@all_routes, @search)

  <div class="hero stack">
    <hgroup>
      <h1>"What do you need to get done today?"</h1>
      <p>
        "When a website, phone line or counter is down, there's often another way. Pick a task, and we'll join up the steps that are working."
      </p>
    </hgroup>
    <ChannelPicker in_address={edit @without}/>
  </div>
  if @all_routes.is_empty() {
    <p class="empty">"No tasks have been published yet. Please check back soon."</p>
    return
  }
  <div class="finder">
    <hgroup>
      <h2 aria-live="polite">
        if @all_routes.any(advice => advice.ruled_out != channel_picker.ruled_out) {
          "Finding your routes…"
        } else {
          possible = @all_routes.count(
            advice => advice.route is not none and finishes_today(advice.slots, advice.hours.today)
          )
          "You can finish {possible} of {@all_routes.size.with_noun("task", "tasks")} today"
        }
      </h2>
      <ZoneNote zone={@all_routes[0].hours.zone}/>
    </hgroup>
    <input type="search" aria-label="Search tasks" placeholder="Search tasks" value={edit @search}/>
  </div>
  if @found.is_empty() {
    <p class="empty">"No task matches “{@search}”. Try fewer words."</p>
  }
  <ul class="tiles">
    for advice in @found key advice.task.id { <TaskCard advice={advice}/> }
  </ul>
}

// The tasks that have every word of the search, by title.
fn matching(all_routes: [Advice], search: Str) -> List<Advice> {
  words = search.words().list()
  var found = all_routes.filter(advice => words.all(word => mentions(advice.task, word)))
  locale.sort_by(edit found, advice => advice.task.title)
  found
}

fn mentions(shown: TaskStatus, word: Str) -> Bool {
  text_search.contains("{shown.title} {shown.summary} {shown.service_name}", word)
}

view TaskCard(advice: Advice) {
  live shown = advice.task

  <li class="card task-card">
    <div class="row">
      <span class="eyebrow muted">{@shown.service_name}</span>
      <span class="end"><StandingBadge standing={@shown.standing()}/></span>
    </div>
    <h3><a href={task_link(@shown.id)}>{@shown.title}</a></h3>
    <p class="muted">{@shown.summary}</p>
    <div class="preview">
      if advice.ruled_out != channel_picker.ruled_out {
        <span class="muted">"Finding your route…"</span>
      } else if advice.route is some(route) {
        for i, channel in legs.of(route) key i {
          if i > 0 { <Icon name={icons.arrow_right}/> }
          <ChannelTag channel={channel}/>
        }
        <small class="muted">{legs.summary(route)}</small>
        if finish_of(advice.slots) is some(finish) {
          is_later = not finishes_today(advice.slots, advice.hours.today)
          <span class="finish" class.later={is_later}>
            if is_later { <strong>"Not today. "</strong> }
            "Last step {hours_text.day_and_time(finish.reading, "from", advice.hours.today)}"
          </span>
        }
      } else if @shown.blocked_steps([]).first() is some(step) {
        <span class="danger">"Stuck at “{step.title}”"</span>
      } else {
        <span class="danger">"Needs a way that you've ruled out"</span>
      }
    </div>
  </li>
}
