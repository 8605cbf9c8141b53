# Notes

## Open questions
There are none.

## Rules that always hold
An *option* is one way to do one step: online, by phone or at a counter. Those three are the *channels*. A *switch* is two steps in a row that are done by different channels. A *leg* is an unbroken run of steps on one channel, and a *trip* is a leg at a counter.

| Person | Sees | Does |
|-|-|-|
| A visitor, who needs no account | Published tasks, their routes, their outages and their options' timetables | Picks a task, and rules out channels |
| Service staff | That, and their own services' drafts and history of reports | Report on their own services' options, and undo their own reports |
| An editor | Every task, which of them have no working route, and every account | Edits services, timetables, tasks and steps. Invites people, and chooses each service's staff |

- Nobody sees or does more than that table gives them. An outsider can't tell a draft from a deleted task, or find out who made a report.
- A route covers every step in order. It uses only options that are listed, open at that time, and reported as working at the address or number that they have now. It never uses a channel that the screen shows as ruled out, with or without JavaScript.
- No other such route finishes on an earlier day. None that finishes on the same day has fewer switches, and none of those with as few has fewer trips.
- A visitor is only told that there's no route when there is none, and an editor sees every published task that has none. Hours can delay a route, but never take away the last one, or change a report.
- An old screen can't overwrite a newer report or undo, even if the option has since changed back, or the site has gone back to older data. Nor can it undo a colleague's change to a timetable.
- An outage lasts until staff choose to end it. No report on several options ends or replaces it unasked, and no edit clears it, short of removing the step.
- Only its sender can undo a report, while they're on its service's staff. An undo puts back all of its options or none, and touches no others. It never overwrites a newer report, even one that has been undone itself, or changes an entry in the history.
- A task stays with its service. A published task has a step, and every step has an option. An option's timetable is one of its own service's, and can't be deleted while even a draft uses it.
- No task that an editor can publish stops visitors from seeing the others.

## Other rules

### Routes and hours
- Of routes that tie on the day, switches and trips, the earliest finish wins. Then they're compared leg by leg from the start: the longer leg wins, and then online before phone before counter. A wait adds no switch or trip.
- A timetable has a name, which needn't be unique, at least one period, and any closed dates. A period is on one weekday, to the minute, and includes its start but not its end. It ends after it starts, where 12 am is the midnight that ends its day. Periods may touch, but not overlap.
- An option with no timetable is always open, and its hours text is only a note. An editor can give a timetable to all of a service's options on one channel that have none, including those of drafts. That, like any change of timetable, needs no new confirmation and adds no history.
- Hours, "now" and "today" go by the server's clock in the site's zone, which screens that show hours name. A time that the clocks skip never comes, and one that they repeat comes twice. An open page follows the clock within a minute, and an edit at once.
- A step says "now", or the day and time from which to do it, and when that period ends, even if the next begins right then. The map marks each wait, including one before the first step. A route that ends on a later day is shown under "You can't finish this today", with that day, and the list doesn't count it. A card whose route has a wait gives the day and time of its last step.
- Closed isn't an outage, so staff can report on a closed option, and report an unplanned closure as an outage. A working option that's closed says when it next opens, as in "until 8 am today", but the route's own says just "Closed now". A visitor can read any option's week and coming closed dates. The desk and the edit screen show its timetable, its note and whether it's closed, or that it's always open if it has only a note.

### Ruling channels out
- A visitor's latest choice lasts as long as their tab, through links, Back, a reload and signing in or out. The list and a task's screen show it in their address, and opening such an address sets its own choice, even if that's to rule out nothing. Until the server has answered a new choice, the page shows no route and no count.
- Without JavaScript, or until it has started, the boxes and "Allow steps online" are links. The choice then lives in the address alone, so Back goes to the one before, and a task's screen says to reload it.

### Reports
- An option is "Not confirmed" until staff report on it, which they can do in a draft too. "Working" doesn't expire, but counts only for the exact address or number that was confirmed. With any other, the option is "Not confirmed" until that text is put back or staff confirm the new one, as the step's dialog warns. An outage counts, and is accepted, whichever its screen showed.
- A report from before addresses were saved with them counts for the one that its option had at the upgrade, or for none if it was off its step then.
- An option that's taken off its step loses its timetable and its note, but still has its report if it's put back.
- An outage's note and estimate are public. An estimate never brings its option into a route, and once it has passed, the page says "Taking longer than expected". Estimates and report times are in the device's zone, which an estimate names.
- Two options share an outage if their notes and estimates are the same. Unless all the selected options share one, or none has any, both buttons first list each outage, unticked. The report goes to the options that have no outage or a ticked one, and can't be sent if there are none. The others get no history entry, and are deselected with the rest.
- After a refusal, the selected options that have changed are deselected, even those that weren't sent. One that only has a new address or number stays while an outage is being written, and goes if that's canceled. The dialog keeps what was typed, and shows the deselected ones as they are now, so that they can be selected again.
- After a report, the desk says what was reported on how many options, and offers "Undo", with no time limit. The offer stays until the report is undone, or its sender changes service, leaves or reloads the desk, or sends another from that screen that was saved or may have been. It's disabled while a report is on its way. There's no redo, and the sample's first reports can't be undone.
- An undo gives each option its earlier state, note, estimate and time, even if that estimate has passed, and routes follow at once. If an editor has changed the address or number meanwhile, an earlier "working" comes back as "Not confirmed". The desk says why an undo is refused.
- The desk's history shows a service's latest 200 entries. An undo's are marked, and say who did it, when, and what each option went back to.
- The desk stays with the service that was opened, and its address names that. Someone who isn't on its staff is told so, and offered their own.

### Editing
- A new or changed web address needs "https://" in any case, then a letter or digit, and no spaces. One that's saved already doesn't hold up other edits of its step.
- A phone number is a link that dials it, unless it has a letter or ends in ")", as "555 0100 (9-5)" does. Digits in any other remark are dialed too, as in "555 0100 9-5", so hours belong in a timetable or the note.
- A step's guidance keeps its line breaks, and a long word wraps to fit the screen.
- The limit on a task's size holds for drafts too. A larger task from an earlier release can be edited, but can't grow or be newly published.
- No two services have the same name, whatever its case. A service can only be deleted once it has no tasks, and its history and timetables go with it. That's refused if its timetables have changed since the screen showed it.
- People join only by an editor's invitation, and may work for several services. An editor has to join a staff to report, and joining isn't recorded. An editor can demote or disable any other. Disabling someone takes them off their services, which they can't join until they're enabled, and enabling doesn't put them back.
- A table's search finds a row by any status, role or mark that it shows. It looks for each word by itself, anywhere in the row.
- The sample can only be loaded while there are no services, and is published at once. The editor joins each of its services, whose phone options have a "Helpline" timetable, and whose counters have a "Counter" one.
