# Reviews

## 2027-01-08, at 4c54fdb
I found two bugs, both in the page, and none in the routes, in who may do what, or in what's saved.

### What I tried
All of this was on the built server and in Chromium, apart from some lost and late replies, which were in scenes.
- **Routes:** 1,000 drawn cases against ranking every route, in ten zones and across changes of the clocks. They agreed, except in Havana and Casablanca, where my zone data was older than the program's.
- **Reports and undos:** a stranger, a colleague, repeats across a kill, 150 races, slow and lost replies, changing service meanwhile, and estimates up to the year 9999.
- **Editing:** two editors in one timetable or step, two demoting each other, invitations sent twice, and odd names, numbers and addresses.
- **Visitors:** Back, eight tabs, a task withdrawn and published again, a slow connection, no scripts, and the server down.
- **Size and data:** 3,000 tasks (the list took 0.5 s), a report and its undo on 3,600 options (2 s each), 900 callers polling the list, a second server on the same folder, and the first release's data.

### Bugs, worst first
**1. With JavaScript off, the route uses a channel that the visitor has ticked as ruled out, with no warning.**
- Input: load the sample. In a browser with JavaScript off, open "Change your address", and tick "I can't go online".
- Right answer: "Do it all by phone", or else a message that the boxes won't work in this browser. SPEC.md says that a route never uses a channel that the visitor ruled out.
- What it did: the box is ticked, and beside it the page still says "Do it all online" and "Do this online now". Nothing says that it needs JavaScript, and it says that it updates as staff report. On the list, the box also ticks and changes nothing, and the next link drops it.

**2. A tile whose number has changed can stay selected, and then every "Report working" is refused.**
- Input: at the sample's Parking desk, select "Find your ticket" by phone, press "Report outage", and send it with an estimate in the past, which is refused. With the dialog still open, have an editor change that option's number. Press Cancel, and then "Report working" three times.
- Right answer: the first press is refused, and the tile is deselected, so that staff can check the new number and select it again. NOTES.md says "After a refusal, the ones that have changed are deselected."
- What it did: the tile stays selected, and all three presses get "Nothing was saved, because an editor has changed the number… Check the new one first." Nothing tells staff to untick it and tick it again. Nothing wrong is saved.

### For the owner to decide
I saw each of these. They may be deliberate, or README.md or NOTES.md names them, but each could hurt someone.
- **A big undo hides its own mistake.** The desk's "latest 200 reports and undos" are 200 rows, with one for each option. After "All online" on 240 options and then Undo, all 200 are the undo's. The report, and everything before it, is still saved, but no screen shows it.
- **An early tick is lost.** On a 400 kbit/s connection, the page shows about two seconds before it works. A press on "I can't go online" in that time does nothing, then or later. The box stays empty, and the route stays online.
- **A remark can still be dialed.** "555 0100 9-5" dials 555010095, and so does "555 0100 (9-5)." with its full stop.
- **An estimate goes by the device's clock.** On one that's five hours fast, an outage that's due back in four hours says "Taking longer than expected".
- **A printed route has no date on it.** It says "Do this online now" and "Confirmed working now".
- **An undo after a change of address** is accepted, and a "working" comes back as "Not confirmed". That's the open question in NOTES.md.
- **One extreme task takes down the whole list.** It has 1,000 steps whose channels are never open together, and then one that's closed for two years. Its route and the list of all tasks both get a 507. With 40 such steps, both took 0.02 s.
