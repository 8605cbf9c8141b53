import test_tabs { css }
import server/scenarios { TestClient }
import ./helpers/accounts { signed_in }
import ./helpers/editing { add_draft, outline_of, publish, step }
import ./helpers/town { Town, working_town }
import ./main { play }
import ./services

with scenarios

// Returns the editor, and the id of a draft that has these steps, all online.
fn draft_with(titles: [Str]) -> (TestClient, Text) {
  editor = signed_in("editor")
  parking = editor.send(Server.services.add("Parking"))
  id = add_draft(editor, parking, "Renew a permit", titles.map(title => step(title, [:online])))
  (editor, id)
}

fn step_titles(editor: TestClient, id: Str) -> List<Text> {
  outline_of(editor, id).steps.map(it => Text(it.details.title))
}

test "a published task always has a step" {
  play(() => {
    (editor, id) = draft_with([])
    expect publish(editor, id) fails e and e.message == "Add a step before you publish this task."
    editor.send(Server.tasks.add_step(id, step("Pay", [:phone])))
    publish(editor, id)
    removal = Server.tasks.remove_step(id, Seen.of(outline_of(editor, id).steps[0]))
    expect editor.send(removal) fails e and e.message.contains("A published task needs a step.")
    publish(editor, id, false)
    editor.send(removal)
    expect step_titles(editor, id).is_empty()
  })
}

test "a step moves before another or to the end, but not before one that has gone" {
  play(() => {
    (editor, id) = draft_with(["Apply", "Pay", "Collect"])
    [apply, _, collect] = outline_of(editor, id).steps else panic("it has three steps")
    editor.send(Server.tasks.move_step(id, apply.id, collect.id))
    expect step_titles(editor, id) == ["Pay", "Apply", "Collect"]
    editor.send(Server.tasks.move_step(id, apply.id, none))
    expect editor.send(Server.tasks.move_step(id, apply.id, "gone")) fails e
      and e.message == "That step has been removed."
    expect step_titles(editor, id) == ["Pay", "Collect", "Apply"]
  })
}

test "an editor's old screen can't edit, remove or publish what another has changed" {
  play(() => {
    (editor, id) = draft_with(["Apply"])
    seen = outline_of(editor, id)
    first = seen.steps[0]
    change = Server.tasks.update_step(id, first.id, Edit.of(first.details, step("Apply", [:phone])))
    _ = editor.send(change)
    expect editor.send(change) fails e and e.code == "changed_elsewhere"
    for call in [
      Server.tasks.remove_step(id, Seen.of(first)),
      Server.tasks.set_published(Seen.of(seen), true),
      Server.tasks.delete(Seen.of(seen)),
    ] {
      expect editor.send(call) fails e and e.code == "changed_elsewhere"
    }
  })
}

test "a service can only be deleted once its tasks have been" {
  play(() => {
    Town { editor, permit, .. } = working_town()
    deletion = Server.services.delete(Seen.of(editor.send(Server.services.list())[0]))
    expect editor.send(deletion) fails e and e.message == "Delete this service's tasks first."
    editor.send(Server.tasks.delete(Seen.of(permit.outline())))
    editor.send(deletion)
  })
}

// ## Through the page

test "an editor adds a task and a step, is told of each mistake, and publishes it" with test_tabs {
  play(() => {
    editor = signed_in("editor")
    _ = editor.send(Server.services.add("Parking"))
    tab = editor.open_tab("/editor")
    tab.click("Add task")
    tab.type("Which service is it for?", "Parking")
    tab.type("Title", "Renew a permit")
    tab.click("Save task")

    tab.click("Add step")
    tab.type("Title", "Pay")
    tab.click("Save step")
    expect tab.is_visible("Choose at least one way to do this step.")
    tab.click("Online")
    tab.type("Web address", "javascript:alert(1)")
    tab.click("Save step")
    expect tab.is_visible("Start the web address with https://.")
    tab.type("Web address", "https://town.example/pay")
    tab.click("Counter")
    tab.type("Street address", "Town Hall")
    tab.click("Save step")
    expect tab.texts(css(".option-list .channel-tag")) == ["Online", "Counter"]

    tab.click("Publish")
    tab.click("See it as a visitor")
    expect tab.is_visible("There's no working way to do “Pay”.")
  })
}

test "an editor reorders, edits and removes steps, and then deletes the task" with test_tabs {
  play(() => {
    (editor, id) = draft_with(["Apply", "Pay", "Collect"])
    tab = editor.open_tab("/editor/{id}")
    tab.press_in("Move Apply", "space")
    tab.press("arrowdown")
    tab.press("space")
    tab.click("Edit Pay")
    tab.type("Title", "Pay the fee")
    tab.click("Save step")
    tab.click("Remove Collect")
    tab.click("Remove step")
    expect tab.texts(css("h3")) == ["Pay the fee", "Apply"]
    expect step_titles(editor, id) == ["Pay the fee", "Apply"]

    tab.click("Edit details")
    tab.type("Title", "Get a permit")
    tab.click("Save task")
    expect tab.texts(css("h1")) == ["Get a permit"]
    tab.click("Delete")
    tab.click("Delete task")
    expect tab.address() == "/editor" and tab.is_visible("There are no tasks yet")
  })
}
