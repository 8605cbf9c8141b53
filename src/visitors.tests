import calls { Edit, Seen }
import server/scenarios { anonymous }
import ./main { play }
import ./tasks { outline_of, publish, step }
import ./town { broken, new_town, working_town }

with scenarios

test "a route goes round outages and channels that are ruled out, until nothing is left" {
  play(() => {
    town = working_town()
    expect town.route([]) == "online online online"
    expect town.route([:online]) == "phone phone counter"
    town.report("Pay", :online, broken)
    expect town.route([]) == "phone phone online"
    expect town.route([:phone]) == "no route"
    town.report("Pay", :online, :working)
    expect town.route([:phone, :phone]) == "online online online"
    expect town.route(Channel.all) == "no route"
  })
}

test "an option isn't suggested until staff have confirmed it" {
  play(() => {
    town = new_town()
    town.report("Apply", :counter, :working)
    town.report("Pay", :phone, :working)
    expect town.route([]) == "no route"
    town.report("Collect", :counter, :working)
    expect town.route([]) == "counter phone counter"
  })
}

test "an option that's taken off a step isn't suggested, and comes back as it was reported" {
  play(() => {
    town = working_town()
    town.report("Pay", :online, broken)
    pay = copy outline_of(town.editor, town.permit).steps[1]
    moved = step("Pay", [:counter])
    _ = town.editor.send(Server.tasks.update_step(town.permit, pay.id, Edit.of(pay.details, moved)))
    expect town.route([]) == "no route"
    _ = town.editor.send(Server.tasks.update_step(town.permit, pay.id, Edit.of(moved, pay.details)))
    expect town.route([]) == "phone phone online"
  })
}

test "an outage stays with its step when the steps are moved or removed" {
  play(() => {
    town = working_town()
    town.report("Pay", :online, broken)
    [apply, pay, _] = outline_of(town.editor, town.permit).steps else panic("it has three steps")
    town.editor.send(Server.tasks.move_step(town.permit, pay.id, none))
    expect town.route([]) == "online online phone"
    town.editor.send(Server.tasks.remove_step(town.permit, Seen.of(apply)))
    expect town.route([]) == "online phone"
  })
}

test "visitors can't see a draft" {
  play(() => {
    town = new_town()
    publish(town.editor, town.permit, false)
    expect anonymous().send(Server.visitors.all_routes([])).is_empty()
    expect town.route([]) fails e and e.kind is :not_found
  })
}
