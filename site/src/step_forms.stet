// The dialogs that add a step and edit one.
import editing { Draft }
import widgets/dialog
import ../../share/catalog { Offer, Step, StepDetails }
import ../../share/channels { Channel }
import ../../share/hours { Hours }
import ../../src/tasks
import ./layout { Field }
import ./status_parts { ChannelTag }

pub view NewStepDialog(task_id: Str, is_published: Bool, hours: Hours, on.close) {
  var draft = Draft<StepDetails>.blank()

  <dialog.Dialog class="step-dialog" aria-label="Add a step" on.close={on.close()}>
    <form
      edits={edit @draft}
      key={task_id}
      on.submit={
        await Server.tasks.add_step(task_id, form)
        on.close()
      }
    >
      <h2>"Add a step"</h2>
      if is_published {
        <p class="alert warning">
          "This task is published, and will have no route until staff confirm the new step."
        </p>
      }
      <StepFields step={edit @draft} hours={hours} on.cancel={on.close()}/>
    </form>
  </dialog.Dialog>
}

pub view EditStepDialog(task_id: Str, step: Step, hours: Hours, on.close) {
  var draft = Draft.of(step.details)

  <dialog.Dialog class="step-dialog" aria-label="Edit a step" on.close={on.close()}>
    <form
      edits={edit @draft}
      key={step.id}
      on.submit={
        await Server.tasks.update_step(task_id, step.id, form)
        on.close()
      }
    >
      <h2>"Edit a step"</h2>
      <p class="alert warning">
        "If you change a working option's address or number, it becomes “Not confirmed”, and no route will use it until staff confirm it again."
      </p>
      <StepFields step={edit @draft} hours={hours} on.cancel={on.close()}/>
    </form>
  </dialog.Dialog>
}

view StepFields(edit step: Draft<StepDetails>, hours: Hours, on.cancel) {
  <Field label="Title" value={edit @step.title} placeholder="Pay the fee" required autofocus/>
  <label>
    "What people need for it (optional)" <textarea value={edit @step.guidance}></textarea>
  </label>
  <fieldset>
    <legend>"How can it be done?"</legend>
    <OfferFields channel={:online} label="Web address" offer={edit @step.online} hours={hours}/>
    <OfferFields channel={:phone} label="Phone number" offer={edit @step.phone} hours={hours}/>
    <OfferFields
      channel={:counter}
      label="Street address"
      offer={edit @step.counter}
      hours={hours}
    />
    <small class="muted">
      "Routes go by the timetable. Hours that you type here are only shown as a note."
    </small>
  </fieldset>
  <footer>
    <button type="button" on.click={on.cancel()}>"Cancel"</button>
    <button class="primary">"Save step"</button>
  </footer>
}

view OfferFields(channel: Channel, label: Str, edit offer: Draft<Offer?>, hours: Hours) {
  <label><input type="checkbox" checked={edit @offer}/><ChannelTag channel={channel}/></label>
  if @offer.is_on() {
    <div class="columns offer-fields">
      <Field label={label} value={edit @offer.contact} required/>
      <label>
        "{channel.label} timetable"
        <select value={edit @offer.timetable_id}>
          <option value="">"None: always open"</option>
          for status in hours.timetables {
            <option value={status.id}>{status.timetable.name}</option>
          }
        </select>
      </label>
      <Field label="{channel.label} hours (optional)" value={edit @offer.hours}/>
    </div>
  }
}
