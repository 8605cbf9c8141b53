// Where an editor breaks one task into steps, and publishes it.
import calls
import icons { Icon }
import router
import extra/sortable { Sortable }
import widgets/dialog
import ../../share/catalog { Step }
import ../../share/hours { Hours }
import ../../share/status { OptionStatus, TaskStatus }
import ../../src/opening_hours
import ../../src/overview
import ../../src/tasks { Outline }
import ./channel_picker { task_link }
import ./hours_parts { ZoneNote }
import ./layout { Layout }
import ./status_parts { OptionList, StandingBadge }
import ./step_forms { EditStepDialog, NewStepDialog }
import ./task_forms { EditTaskDialog }

view OutlineScreen(id: Text) at "/editor/{id}" in Layout {
  live outline = await Server.tasks.outline(id)
  live shown = await Server.overview.one_task(id)
  live hours = await Server.opening_hours.for_task(id)
  var is_adding = false

  <title>"Edit “{@shown.title}”"</title>
  <a class="back-link" href="/editor"><Icon name={icons.arrow_left}/>"Back to the overview"</a>
  <header>
    <hgroup>
      <p class="eyebrow">{@shown.service_name}</p>
      <h1>{@shown.title}</h1>
      <p>{@shown.summary}</p>
    </hgroup>
    <TaskButtons outline={@outline}/>
  </header>
  <p class="row">
    <StandingBadge standing={@shown.standing()}/>
    if @shown.is_published {
      <a href={task_link(id)}>"See it as a visitor"</a>
    } else {
      <span class="muted">
        "Visitors can't see this yet, but its staff can confirm its options."
      </span>
    }
  </p>
  <section>
    <header>
      <hgroup><h2>"Steps"</h2><ZoneNote zone={@hours.zone}/></hgroup>
      <div class="row">
        <a href="/services/{@outline.service_id}/timetables">"Timetables"</a>
        <button on.click={@is_adding = true}><Icon name={icons.plus}/>"Add step"</button>
      </div>
    </header>
    if @outline.steps.is_empty() {
      <p class="empty">"Begin a new step wherever someone could switch channels."</p>
    } else {
      <StepList outline={@outline} shown={@shown} hours={@hours}/>
    }
  </section>
  if @is_adding {
    <NewStepDialog
      task_id={id}
      is_published={@outline.is_published}
      hours={@hours}
      on.close={@is_adding = false}
    />
  }
}

view TaskButtons(outline: Outline) {
  live decision = calls.deciding_on(outline)
  var is_editing = false

  fn delete() {
    detail = "Its steps and their reports go with it."
    if await dialog.confirm(
      "Delete this task?",
      detail: detail,
      accept: "Delete task",
      is_destructive: true,
    ) {
      await Server.tasks.delete(@decision.seen)
      router.replace("/editor")
    }
  }

  <div class="row">
    <button class="ghost" on.click={await delete()}>"Delete"</button>
    <button class="ghost" on.click={@is_editing = true}>"Edit details"</button>
    if outline.is_published {
      <button on.click={await Server.tasks.set_published(@decision.seen, false)}>
        "Unpublish"
      </button>
    } else {
      <button class="primary" on.click={await Server.tasks.set_published(@decision.seen, true)}>
        "Publish"
      </button>
    }
  </div>
  if @is_editing {
    <EditTaskDialog outline={outline} on.close={@is_editing = false}/>
  }
}

view StepList(outline: Outline, shown: TaskStatus, hours: Hours) {
  // A step stays where it was dropped while its move is being saved.
  var last_move: sortable.Move<Text>? = none
  live is_saving = not Server.tasks.move_step.pending.is_empty()
  live steps = after_move(outline.steps, if @is_saving { @last_move } else { none })

  <Sortable
    items={@steps}
    id={step => step.id}
    name={step => step.details.title}
    label="Steps"
    by_handle_only
    on.move={
      @last_move = value
      Server.tasks.move_step(outline.id, value.id, value.before)
    }
  >
    view row(step) {
      options = shown.steps.first_where(it => it.id == step.id)?.options else []
      <StepRow task_id={outline.id} step={step} options={options} hours={hours}/>
    }
  </Sortable>
}

fn after_move(take steps: List<Step>, move: sortable.Move<Text>?) -> List<Step> {
  if move is some(made) { made.apply(edit steps, step => step.id) }
  steps
}

view StepRow(task_id: Str, step: Step, options: [OptionStatus], hours: Hours) {
  live title = step.details.title
  live decision = calls.deciding_on(step)
  var is_editing = false

  fn remove() {
    if await dialog.confirm("Remove “{@title}”?", accept: "Remove step", is_destructive: true) {
      await Server.tasks.remove_step(task_id, @decision.seen)
    }
  }

  <div class="stack step-row">
    <div class="row">
      <hgroup><h3>{@title}</h3><p class="guidance">{step.details.guidance}</p></hgroup>
      <button class="small end" aria-label="Edit {@title}" on.click={@is_editing = true}>
        "Edit"
      </button>
      <button class="ghost small" aria-label="Remove {@title}" on.click={await remove()}>
        "Remove"
      </button>
    </div>
    <OptionList options={options} hours={hours}/>
  </div>
  if @is_editing {
    <EditStepDialog task_id={task_id} step={step} hours={hours} on.close={@is_editing = false}/>
  }
}
