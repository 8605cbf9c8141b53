// The dialogs that add a task and edit its details.
import editing { Draft }
import router
import widgets/dialog
import ../../share/catalog { TaskDetails }
import ../../src/services { ListedService }
import ../../src/tasks { Outline }
import ./layout { Field }

pub view NewTaskDialog(all_services: [ListedService], on.close) {
  var draft = Draft<TaskDetails>.blank()

  <dialog.Dialog aria-label="Add a task" on.close={on.close()}>
    <form
      edits={edit @draft}
      key={1}
      on.submit={
        id = await Server.tasks.add(form)
        router.push("/editor/{id}")
      }
    >
      <h2>"Add a task"</h2>
      <label>
        "Which service is it for?"
        <select name="service_id" required>
          <option value="">"Choose a service"</option>
          for service in all_services { <option value={service.id}>{service.name}</option> }
        </select>
      </label>
      <TaskFields details={edit @draft} on.cancel={on.close()}/>
    </form>
  </dialog.Dialog>
}

pub view EditTaskDialog(outline: Outline, on.close) {
  var draft = Draft.of(outline.details)

  <dialog.Dialog aria-label="Edit a task" on.close={on.close()}>
    <form
      edits={edit @draft}
      key={outline.id}
      on.submit={
        await Server.tasks.update(outline.id, form)
        on.close()
      }
    >
      <h2>"Edit a task"</h2>
      <TaskFields details={edit @draft} on.cancel={on.close()}/>
    </form>
  </dialog.Dialog>
}

view TaskFields(edit details: Draft<TaskDetails>, on.cancel) {
  <Field label="Title" value={edit @details.title} placeholder="Renew a parking permit" required/>
  <label>"Summary (optional)" <textarea value={edit @details.summary}></textarea></label>
  <footer>
    <button type="button" on.click={on.cancel()}>"Cancel"</button>
    <button class="primary">"Save task"</button>
  </footer>
}
