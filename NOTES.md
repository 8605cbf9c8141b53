# Notes

## Open questions
There are none.

## Rules that always hold
An *option* is one way to do one step: online, by phone or at a counter. Those three are the *channels*. A *switch* is two steps in a row that are done by different channels. A *leg* is an unbroken run of steps on one channel, and a *trip* is a leg at a counter.

### Who may see and do what
| Person | Sees | Does |
|-|-|-|
| A visitor, who needs no account | Published tasks, their routes, their outages and their options' timetables | Picks a task, and rules out channels |
| Service staff | That, and their own services' drafts and history of reports | Report on their own services' options, and undo their own reports |
| An editor | Every task, which of them have no working route, and every account | Edits services, timetables, tasks and steps. Invites people, and chooses each service's staff |

### Routes
- My route covers every step, in order, and uses only options that are listed and reported as working.
- My route never sends me to an address or number that staff haven't confirmed.
- My route never uses a channel that I ruled out. With or without JavaScript, the route on my screen never uses one that the screen shows as ruled out.
- My route never sends me to an option at a time when it's closed.
- No other such route finishes on an earlier day than mine. None that finishes on the same day has fewer switches, and none of those with as few has fewer trips.
- Hours can delay a route, but never take away the last one, or change a report or the editor's "No working route" list.
- I'm only told that there's no route when there is none.
- An editor sees every published task that has no working route left.

### Reports
- Only a service's own staff can report on its options.
- An old screen can't overwrite a newer report, even if the option has since changed back, or the site has gone back to older data in between.
- A report on several options never ends or replaces an outage that staff didn't choose.
- An outage lasts until staff end it. No edit of a task clears it, short of removing the step, even if the editor is on the staff.
- Only a service's own staff can find out who made a report.
- An undo puts back all of its report's options or none, and touches no others.
- Only the person who sent a report can undo it, and only while they're on its service's staff.
- An undo never overwrites a newer report, even one that has been undone itself.
- An undo never removes or changes an entry in the history.

### The catalog
- Only an editor changes services, their staff, timetables, tasks or steps.
- An option's timetable is one of its own service's, and one that's in use can't be deleted, even if only a draft uses it.
- An editor's old screen can't undo a colleague's change to a timetable.
- A task stays with the service that it was added to.
- No task that an editor can publish stops visitors from seeing the others.
- A published task has at least one step, and every step has at least one option.
- Neither a visitor nor another service's staff can see a draft, or tell it from a task that's been deleted.

## Other rules
- Of routes that finish on the same day with equally few switches and trips, the earliest finish wins. Then they're compared leg by leg from the start. The longer leg wins, and then online before phone before counter.
- Each step's time is the first minute when its option is open, no earlier than now or than the step before. A wait adds no switch or trip. An outage's estimate never brings its option into a route, on any day.
- A timetable has a name, at least one period, and any closed dates, which have no periods. Two timetables may share a name.
- A period is on one day of the week, to the minute, and includes its start but not its end. It has to end after it starts, and an end of 12 am is the midnight that ends its day. Periods may touch, but not overlap.
- An option with no timetable is always open. Its hours text is a note, which is never interpreted. An option that's taken off its step loses both.
- One press gives a timetable to all of its service's options on one channel that have none, including those of drafts.
- "Now", "today" and all hours go by the server's clock in the site's time zone, which screens that show hours name. An option is open whenever that zone's clocks show a time in one of its periods. So a time that they skip never comes, and one that they repeat comes twice.
- A step says "now", or the day and time from which to do it, and when that period ends, even if the next begins right then. The map marks each wait, including one before the first step.
- A route that finishes on a later day is shown under "You can't finish this today", with that day. The list counts only the tasks that can be finished today, and a card whose route has a wait gives the day and time of its last step.
- A working option that's closed now says "Closed", and when it next opens. The route's own option says just "Closed now". After "until", a time today reads "8 am today". A visitor can read the week and the coming closed dates of any option that has a timetable, even one that's broken or ruled out.
- An open page follows the clock within a minute, and a timetable's edit at once.
- Closed isn't an outage. Staff can report on a closed option, and report an unplanned closure as an outage. A change of timetable needs no new confirmation, and adds no history.
- The desk's tiles and a task's edit screen show each option's timetable, its note, and whether it's closed now. An option that has a note and no timetable says that it's always open.
- A visitor's latest choice of channels to rule out lasts as long as their tab, through every link, Back, a reload and signing in or out. The list and a task's screen show it in their address. Opening one of those addresses sets its own choice, even if that's to rule out nothing.
- Without JavaScript, or until it has started, each box is a link that rules its channel out or back in, and so is "Allow steps online". The choice then lives in the address alone, so the links between the list and the tasks keep it, and Back goes to the one before. A task's screen says to reload it, and not that it updates.
- Until the server has answered a new choice, the page shows no route, and no count of the tasks that can be finished.
- An outage's note and estimate are public. The estimate has to be in the future. Once it has passed, the page says "Taking longer than expected", and the option stays broken.
- Estimates and report times are in the device's zone. An estimate names that zone, both where it's typed and where it's shown.
- A report on several options is saved for all of them or for none. After any refusal, the selected ones that have changed are deselected, even those that weren't sent. One that only has a new address or number stays while an outage is being written, and goes when that's canceled. The report's dialog shows the deselected ones as they are now, and keeps what was typed, so that they can be selected again.
- If the site goes back to older data, a screen that showed a report which was lost is refused like any old one.
- Two options share an outage if their notes and estimates are the same. Unless all the selected options share one, or none has any, both buttons first list each outage, unticked. The report goes to the options with no outage and those of the ticked ones, and can't be sent if there are none. The others are untouched, get no history entry, and are deselected with the rest.
- After a report, the desk says what was reported and on how many options, and offers "Undo". That stays until it's undone, or its sender sends another from that screen, changes service, or leaves or reloads the desk. A report that's refused doesn't count as another, but one that may have been saved does, and Undo is disabled while one is on its way.
- An undo puts each option back as it was just before the report: working, not confirmed, or in its outage with the same note and estimate, even if that has passed. Each shows its earlier report's time again. Routes and the editor's list follow at once.
- An undo is accepted even if an editor has changed the option's address or number since the report. An earlier "working" then comes back as "Not confirmed".
- The history keeps an undone report, and gains an entry for each option, marked as an undo, with who did it, when, and what the option went back to.
- A report can be undone once, with no time limit, and there's no redo. The sample's first reports can't be undone.
- An undo is refused whole if any of its options has had a newer report, or isn't listed any more. Nothing changes then, and the desk says why. To a screen that missed it, an undo counts as a newer report.
- An option that nobody has reported on is "Not confirmed", and no route uses it. "Working" doesn't expire.
- "Working" counts only for the exact address or number in the option's latest report. With any other, the option is "Not confirmed", until that text is put back or staff confirm the new one. The step's edit dialog warns of this.
- "Report working" is refused whole if the screen showed another address or number. An outage is accepted whichever it showed.
- A report from before addresses were saved with them counts for the one that its option had at the upgrade. If the option was off its step then, its "working" counts for none.
- An option that's taken off a step and put back has the report that it had before.
- A service is a team with any number of tasks. An editor has to join its staff to report, and joining isn't recorded.
- A web address that's added or changed needs "https://" in any case, then a letter or digit, and no spaces. One that's saved already still opens, and doesn't hold up other edits of its step.
- A step's guidance keeps its line breaks, and a long word wraps to fit the screen.
- README.md's limit on a task's size holds for drafts too. A larger task from an earlier release stays as it is, and can be edited, but can't grow or be newly published.
- A step that's added to a published task leaves it with no route until staff confirm one of its options. They can confirm a draft's options before it's published.
- A service can only be deleted once it has no tasks, and its history and timetables go with it. That's refused if its timetables have changed since the screen showed it.
- No two services have the same name, whatever its case.
- The desk stays with the service that was opened, and its address names that. Someone who isn't on its staff, or no longer is, is told so and offered their own.
- The desk shows a service's latest 200 reports and undos.
- A table's search finds a row by any status, role or mark that it shows. It looks for each word by itself, anywhere in the row.
- People join only by an editor's invitation, and may work for several services. Disabling someone takes them off their services, and they can't be added to one until they're enabled. Enabling them doesn't put them back.
- Each of the sample's services has a "Helpline" and a "Counter" timetable, for all of its options on those channels.
- The sample can only be loaded while there are no services. It's published at once, so the editor is asked first. They join each of its services.
