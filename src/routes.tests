// Runs generated actions on the server and on a plain model of NOTES.md, and compares the two after
// each. The model keeps each report inside its step, and shares no code with the server.
import calls { Edit, Seen }
import server/scenarios { anonymous }
import ../share/catalog { Offer }
import ../share/channels { Channel }
import ../share/findings { Finding, SeenOption }
import ../share/planner { first_ranked_in_time }
import ../share/status { Condition }
import ../share/timetables { closed_on, march, weekdays }
import ./desk
import ./helpers/accounts { id_of }
import ./helpers/editing { add_timetable, step, with_offer }
import ./helpers/running { restart, set_clock }
import ./helpers/town { Town, broken, working_town }
import ./history
import ./main { play }
import ./opening_hours { ListedTimetable }
import ./overview
import ./reports
import ./services
import ./tasks
import ./undo
import ./visitors

type Person = ann | editor
type Position = Int where 0 <= it <= 3
type Channels = List<Channel> where 1 <= it.size <= 3

// There are few of these, so that an earlier one often comes back.
type Spelling = original | other | capitals

table Shift  | span: Str {
  mornings   | "09:00-12:00"
  afternoons | "13:00-17:00"
  all_day    | "08:00-18:00"
}

type Hour = Int where 0 <= it <= 23
type MarchDay = Int where 1 <= it <= 9

// A report's `shown` is none if its screen had the current address or number.
type StepAction =
  | report(by: Person, channel: Channel, is_working: Bool, shown: Spelling?)
  | report_from_old_screen(Channel)
  | set_channels(Channels)
  | set_offer(Channel, Spelling, has_hours: Bool)
  | set_timetable(Channel, Shift?)
  | move_last
  | remove

type Action =
  | on_step(Position, StepAction)
  | outage(Position, Channel)
  | confirm(Position, Channel)
  | report_on_all(Channel, is_working: Bool)
  | undo_last
  | undo(by: Person, from_last: Position)
  | set_contact(Position, Channel, Spelling)
  | add_step(Channels)
  | set_published(Bool)
  | set_staff(Person, Bool)
  | give_to_all(Shift, Channel)
  | close(Shift, MarchDay)
  | set_clock(MarchDay, Hour)
  | restart

type Actions = List<Action> where it.size <= 20
type FewActions = List<Action> where it.size <= 3

data ModelReport {
  id: Text = "",
  channel: Channel,
  finding: Finding,
  contact: Text,
  is_undone: Bool = false,
}

data ModelSent { id: Text, by: Person, size: Int }

// `contacts` has each listed option's address or number, and `reports` has every report on the
// step, oldest first.
data ModelStep {
  id: Text,
  contacts: Map<Channel, Text>,
  reports: List<ModelReport>,
  shifts: Map<Channel, Shift> = Map(),
}

data Model {
  steps: List<ModelStep>,
  is_published: Bool,
  staff: Set<Person>,
  history_size: Int,
  sent: List<ModelSent> = [],
  timetables: Map<Shift, ListedTimetable>,
}

test "the server agrees with a plain model" (actions: Actions) with scenarios {
  set_time_limit(5m)
  agrees_after_each(actions)
}

fn agrees_after_each(actions: [Action]) {
  play(() => {
    town = working_town()
    var model = Model(town)
    for action in actions {
      model.act(town, action)
      model.compare(town)
    }
  })
}

// Few drawn runs get this far with timetables.
test "the server agrees with the model as hours close in" with scenarios {
  actions: List<Action> = [
    :give_to_all(:afternoons, :phone),
    :give_to_all(:mornings, :counter),
    :outage(1, :online),
    :outage(2, :online),
    :on_step(1, :set_timetable(:phone, :all_day)),
    :set_clock(5, 12),
    :close(:mornings, 8),
    :add_step([:phone, :counter]),
    :confirm(3, :counter),
    :on_step(1, :set_channels([:phone])),
    :restart,
  ]
  agrees_after_each(actions)
}

// Few drawn runs undo a report that something has happened to since.
test "the server agrees with the model whatever comes between a report and its undo" (
  between: FewActions,
  is_working: Bool,
) with scenarios {
  set_time_limit(5m)
  before: List<Action> = [
    :outage(1, :online),
    :add_step([:online]),
    :report_on_all(:online, is_working),
  ]
  agrees_after_each(before + between + [:undo_last, :undo(:ann, 1), :undo_last])
}

fn Model.new(town: Town) -> Model {
  listed: List<List<Channel>> = [
    [:online, :phone, :counter],
    [:online, :phone],
    [:online, :counter],
  ]
  saved = town.permit.outline().steps
  steps = List.filled_by(3, i => ModelStep {
    id: saved[i].id,
    contacts: original_contacts(listed[i]),
    reports: listed[i].map(channel => {
      ModelReport { channel, finding: :working, contact: spelled(channel, :original) }
    }),
  })

  var timetables = Map<Shift, ListedTimetable>()
  for shift in Shift.all {
    timetables[shift] = add_timetable(town.editor, town.parking, weekdays(shift.name, [shift.span]))
  }

  Model { steps, is_published: true, staff: Set.of([Person.ann]), history_size: 7, timetables }
}

table spelled(channel: Channel, spelling: Spelling) -> Str {
  :online  | :original => "https://town.example/apply"
  :online  | :other    => "https://typo.example"
  :online  | :capitals => "https://town.example/APPLY"
  :phone   | :original => "555 0100"
  :phone   | _         => "555 0101"
  :counter | :original => "Town Hall"
  :counter | :other    => "The Annex"
  :counter | :capitals => "TOWN HALL"
}

fn original_contacts(channels: [Channel]) -> Map<Channel, Text> {
  Map.of(channels, channel => (channel, Text(spelled(channel, :original))))
}

fn ModelStep.reports_on(self, channel: Channel) -> List<ModelReport> {
  @reports.filter(it => it.channel == channel)
}

// An undone report is as if it had never been sent, except to a screen that missed it.
fn ModelStep.standing(self, channel: Channel) -> ModelReport? {
  @reports_on(channel).last_where(it => not it.is_undone)
}

fn ModelStep.revision(self, channel: Channel) -> Int {
  @reports_on(channel).sum(it => if it.is_undone { 2 } else { 1 })
}

fn ModelStep.condition(self, channel: Channel) -> Condition {
  latest = @standing(channel) else return :unconfirmed
  if latest.finding is not :working { return :broken }
  if @contacts.get(channel) == latest.contact { :working } else { :unconfirmed }
}

fn Model.act(edit self, town: Town, action: Action) {
  Town { editor, permit, .. } = town
  match action {
    :on_step(at, step_action) => @act_on_step(town, at, step_action)
    :outage(at, channel) => @act_on_step(town, at, :report(:ann, channel, false, none))
    :confirm(at, channel) => @act_on_step(town, at, :report(:ann, channel, true, none))
    :report_on_all(channel, is_working) =>
      @report_on_all(town, channel, if is_working { :working } else { broken })
    :undo_last => @undo(town, :ann, 0)
    :undo(person, from_last) => @undo(town, person, from_last)
    :set_contact(at, channel, spelling) =>
      @act_on_step(town, at, :set_offer(channel, spelling, false))
    :add_step(channels) => {
      editor.send(Server.tasks.add_step(permit.id, step("Sign", channels)))
      id = permit.outline().steps[@steps.size].id
      @steps.push(ModelStep { id, contacts: original_contacts(channels), reports: [] })
    }
    :set_published(is_published) => {
      call = Server.tasks.set_published(Seen.of(permit.outline()), is_published)
      if is_published and @steps.is_empty() {
        expect editor.send(call) fails e and e.kind is :invalid
      } else {
        editor.send(call)
        @is_published = is_published
      }
    }
    :set_staff(person, is_staff) => {
      id = if person is :ann { town.ann_id } else { id_of(editor, "editor") }
      editor.send(Server.services.set_staff(town.parking, id, is_staff))
      if is_staff { _ = @staff.add(person) } else { _ = @staff.swap_remove(person) }
    }
    :give_to_all(shift, channel) => {
      var given = 0
      for edit it in @steps {
        if it.contacts.has(channel) and not it.shifts.has(channel) {
          it.shifts[channel] = shift
          given += 1
        }
      }

      expect editor.send(Server.opening_hours.give_to_all(Seen.of(@timetables[shift]), channel))
        == given
    }
    :close(shift, day) => {
      edit listed = @timetables[shift]
      closed =
        closed_on(listed.timetable, listed.timetable.closed_dates.map(it => it.date) + [march(day)])
      _ = editor.send(
        Server.opening_hours.update(town.parking, listed.id, Edit.of(listed.timetable, closed))
      )
      listed.timetable = closed
    }
    :set_clock(day, hour) => set_clock("{day.zero_pad(2)}T{hour.zero_pad(2)}:00")
    :restart => restart()
  }
}

fn Model.report_on_all(edit self, town: Town, channel: Channel, finding: Finding) {
  options = @steps.filter_map(it => it.contacts.get(channel).map(contact => {
    SeenOption {
      task_id: town.permit.id,
      step_id: it.id,
      channel,
      contact,
      revision: it.revision(channel),
      stamp: town.permit.stamp(it.id, channel),
    }
  }))

  call = Server.reports.send(options, finding)
  if options.is_empty() or not @staff.has(:ann) {
    expect town.ann.send(call) fails _
    return
  }

  id = town.ann.send(call)
  for edit it in @steps {
    contact = it.contacts.get(channel) else continue
    it.reports.push(ModelReport { id, channel, finding, contact })
  }

  @sent.push(ModelSent { id, by: :ann, size: options.size })
  @history_size += options.size
}

fn Model.undo(edit self, town: Town, person: Person, from_last: Position) {
  sent = @sent.get(@sent.size - 1 - from_last) else return
  sender = if person is :ann { town.ann } else { town.editor }
  still_latest = @steps.sum(it => it.contacts.keys().count(channel => {
    it.reports_on(channel).last() is some(last) and last.id == sent.id and not last.is_undone
  }))

  if sent.by != person or not @staff.has(person) or still_latest < sent.size {
    expect sender.send(Server.undo.report(sent.id)) fails e
      and e.kind is :invalid | :forbidden | :not_found
    return
  }

  sender.send(Server.undo.report(sent.id))
  for edit it in @steps {
    for edit report in it.reports {
      if report.id == sent.id { report.is_undone = true }
    }
  }

  @history_size += sent.size
}

fn Model.act_on_step(edit self, town: Town, position: Position, action: StepAction) {
  if @steps.is_empty() { return }
  Town { editor, ann, permit, .. } = town
  at = position % @steps.size
  saved = copy permit.outline().steps[at]
  match action {
    :report(person, channel, is_working, shown) => {
      finding: Finding = if is_working { :working } else { broken }
      (revision, stamp) = (@steps[at].revision(channel), town.permit.stamp(saved.id, channel))
      current: Text = @steps[at].contacts.get(channel) else "None"
      contact: Text = if shown is some(spelling) { spelled(channel, spelling) } else { current }
      call = Server.reports.send(
        [SeenOption { task_id: permit.id, step_id: saved.id, channel, contact, revision, stamp }],
        finding,
      )
      sender = if person is :ann { ann } else { editor }
      if not @staff.has(person) {
        expect sender.send(call) fails e
          and e.kind == (if @is_published { :forbidden } else { :not_found })
      } else if not @steps[at].contacts.has(channel) {
        expect sender.send(call) fails e and e.kind is :invalid
      } else if is_working and contact != current {
        expect sender.send(call) fails e and e.message.contains("an editor has changed the")
      } else {
        id = sender.send(call)
        @steps[at].reports.push(ModelReport { id, channel, finding, contact })
        @sent.push(ModelSent { id, by: person, size: 1 })
        @history_size += 1
      }
    }
    :report_from_old_screen(channel) => {
      (revision, stamp) = (@steps[at].revision(channel) - 1, town.permit.stamp(saved.id, channel))
      contact = spelled(channel, :original)
      seen = SeenOption { task_id: permit.id, step_id: saved.id, channel, contact, revision, stamp }
      could_report = @staff.has(:ann) and @steps[at].contacts.has(channel)
      expect ann.send(Server.reports.send([seen], :working)) fails e
        and (e.code == "newer_report") == could_report
    }
    :set_channels(channels) => {
      change = Edit.of(saved.details, step("Renamed", channels))
      _ = editor.send(Server.tasks.update_step(permit.id, saved.id, change))
      @steps[at].contacts = original_contacts(channels)
      @steps[at].shifts = Map()
    }
    :set_offer(channel, spelling, has_hours) => {
      offer = Offer {
        contact: spelled(channel, spelling),
        hours: if has_hours { "Noon" } else { "" },
      }

      change = Edit.of(saved.details, with_offer(saved.details, channel, offer))
      _ = editor.send(Server.tasks.update_step(permit.id, saved.id, change))
      @steps[at].contacts[channel] = offer.contact
      _ = @steps[at].shifts.swap_remove(channel)
    }
    :set_timetable(channel, shift) => {
      had = saved.details.offer(channel) else return
      offer = Offer { ..had, timetable_id: shift.map(it => @timetables[it].id) }
      change = Edit.of(saved.details, with_offer(saved.details, channel, offer))
      _ = editor.send(Server.tasks.update_step(permit.id, saved.id, change))
      _ = @steps[at].shifts.swap_remove(channel)
      if shift is some(it) { @steps[at].shifts[channel] = it }
    }
    :move_last => {
      editor.send(Server.tasks.move_step(permit.id, saved.id, none))
      moved = @steps.remove(at)
      @steps.push(moved)
    }
    :remove => {
      call = Server.tasks.remove_step(permit.id, Seen.of(saved))
      if @is_published and @steps.size == 1 {
        expect editor.send(call) fails e and e.kind is :invalid
      } else {
        editor.send(call)
        _ = @steps.remove(at)
      }
    }
  }
}

fn Model.route(self, ruled_out: [Channel]) -> (List<Channel>, List<Moment>)? {
  usable = @steps.map(it => Channel.all.filter(channel => {
    it.condition(channel) is :working and not ruled_out.has(channel)
  }))

  timetables = @steps.map(
    it => Map.of(it.shifts.keys(), channel => (channel, @timetables[it.shifts[channel]].timetable))
  )
  first_ranked_in_time(usable, timetables, Clock.now())
}

fn Model.compare(self, town: Town) {
  choices: List<List<Channel>> = [[], [:online], [:phone, :counter]]
  for ruled_out in choices {
    routes = anonymous().send(Server.visitors.all_routes(ruled_out)).map(advice => {
      now = Clock.now().seconds() / 60
      times = advice.slots.map(slot => Moment.from_seconds(60 * (slot.from?.reading else now)))
      advice.route.map(route => (route, times))
    })

    expect if @is_published { routes == [@route(ruled_out)] } else { routes.is_empty() }
  }

  is_blocked = @is_published and @route([]) is none
  expect town.editor.send(Server.overview.blocked()).size == if is_blocked { 1 } else { 0 }

  shown = town.editor.send(Server.overview.one_task(town.permit.id))
  expect shown.steps.map(it => it.id) == @steps.map(it => it.id)
  for i, expected in @steps {
    options = shown.steps[i].options
    expect options.map(it => it.channel) == Channel.all.filter(it => expected.contacts.has(it))
    for option in options {
      (condition, latest) =
        (expected.condition(option.channel), expected.standing(option.channel)?.finding)
      expect option.offer.contact == expected.contacts[option.channel]
      expect option.revision == expected.revision(option.channel)
      expect option.condition() == condition
      expect option.report?.finding == (if condition is :unconfirmed { none } else { latest })
    }
  }

  at_desk = town.ann.send(Server.desk.my_services()).flat_map(it => it.tasks)
  if @staff.has(:ann) {
    expect at_desk == [shown]
    expect town.ann.send(Server.history.recent(town.parking)).size == @history_size
  } else {
    expect at_desk.is_empty()
  }
}
