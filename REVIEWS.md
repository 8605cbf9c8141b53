# Reviews

## 2027-01-08, at 4c54fdb
I found two bugs, both in the page, and none in the routes, in who may do what, or in what's saved.

### What I tried
All of this was on the built server and in Chromium, apart from some lost and late replies, which were in scenes.
- **Routes:** 1,000 drawn cases against ranking every route, in ten zones and across changes of the clocks. They agreed, except in Havana and Casablanca, where my zone data was older than the program's.
- **Reports and undos:** a stranger, a colleague, repeats across a kill, 150 races, slow and lost replies, changing service meanwhile, and estimates up to the year 9999.
- **Editing:** two editors in one timetable or step, two demoting each other, invitations sent twice, and odd names, numbers and addresses.
- **Visitors:** Back, eight tabs, a task withdrawn and published again, a slow connection, no scripts, and the server down.
- **Size and data:** 3,000 tasks (the list took 0.5 s), a report and its undo on 3,600 options (2 s each), 900 callers polling the list, a second server on the same folder, and the first release's data.

### Bugs, worst first
**1. With JavaScript off, the route uses a channel that the visitor has ticked as ruled out, with no warning.**
- Input: load the sample. In a browser with JavaScript off, open "Change your address", and tick "I can't go online".
- Right answer: "Do it all by phone", or else a message that the boxes won't work in this browser. SPEC.md says that a route never uses a channel that the visitor ruled out.
- What it did: the box is ticked, and beside it the page still says "Do it all online" and "Do this online now". Nothing says that it needs JavaScript, and it says that it updates as staff report. On the list, the box also ticks and changes nothing, and the next link drops it.

**2. A tile whose number has changed can stay selected, and then every "Report working" is refused.**
- Input: at the sample's Parking desk, select "Find your ticket" by phone, press "Report outage", and send it with an estimate in the past, which is refused. With the dialog still open, have an editor change that option's number. Press Cancel, and then "Report working" three times.
- Right answer: the first press is refused, and the tile is deselected, so that staff can check the new number and select it again. NOTES.md says "After a refusal, the ones that have changed are deselected."
- What it did: the tile stays selected, and all three presses get "Nothing was saved, because an editor has changed the number… Check the new one first." Nothing tells staff to untick it and tick it again. Nothing wrong is saved.

### For the owner to decide
I saw each of these. They may be deliberate, or README.md or NOTES.md names them, but each could hurt someone.
- **A big undo hides its own mistake.** The desk's "latest 200 reports and undos" are 200 rows, with one for each option. After "All online" on 240 options and then Undo, all 200 are the undo's. The report, and everything before it, is still saved, but no screen shows it.
- **An early tick is lost.** On a 400 kbit/s connection, the page shows about two seconds before it works. A press on "I can't go online" in that time does nothing, then or later. The box stays empty, and the route stays online.
- **A remark can still be dialed.** "555 0100 9-5" dials 555010095, and so does "555 0100 (9-5)." with its full stop.
- **An estimate goes by the device's clock.** On one that's five hours fast, an outage that's due back in four hours says "Taking longer than expected".
- **A printed route has no date on it.** It says "Do this online now" and "Confirmed working now".
- **An undo after a change of address** is accepted, and a "working" comes back as "Not confirmed". That's the open question in NOTES.md.
- **One extreme task takes down the whole list.** It has 1,000 steps whose channels are never open together, and then one that's closed for two years. Its route and the list of all tasks both get a 507. With 40 such steps, both took 0.02 s.

## 2027-01-08, a second look, at 3d6a335
I looked where the review above didn't, and found one more bug, in the tables' search. The code hasn't changed since that review, and I didn't try its two bugs again.

### What I tried
All of this was on the built server and in Chromium.
- **Accounts:** inviting a taken or odd address, the links of disabled people, a stranger resetting an invited person, a session that ends in a dialog and the same or another person signing in, Back after signing out, being demoted at the desk, and ADMIN_EMAIL set to each kind of account.
- **Mail:** a relay that refuses one address, hangs on another, or is down across a kill.
- **Running it:** open pages from the release before Undo against this server, each data file cut short or removed, a linked or missing folder, going back to older data, odd values of TIME_ZONE, and plain HTTP under a name in HOSTS.
- **Editing and the desk:** double clicks, a step moved or removed or a timetable deleted under an open dialog, the staff picker and moving steps on a slow connection, half a date, a two-digit year, estimates at a change of the clocks, and sorting and searching each table.
- **Visitors:** a frozen tab, a closing time passing on the real clock, blocked storage, odd addresses and searches, markup in a note, five locales, printing in dark mode, high contrast and small windows.
- **Not tried:** out/backup, a real screen reader, any other browser, or Back waking a page that was set aside.

### Bugs
**1. Searching the desk's history for "Not working" says that there are no such reports.**
- Input: load the sample, and open Parking's desk. Under "Recent reports", search for "Not working".
- Right answer: the two reports of the card outage, whose Report column says just those words. The overview's table does find a task by its status, as with "No working route".
- What it did: "No results. Try other words, or fewer filters." So staff who look for past outages are told that there were none. They're found by "broken", which no screen shows.
- Likewise, after an undo, "Undo" gets "No results", though a row is marked with it. So do "Service staff", "Invited" and "Disabled" under People, while rows show those words.

### For the owner to decide
I saw each of these. They may be deliberate, but each could hurt someone.
- **A click just outside a dialog throws away what was typed,** with no question and no way back. I lost an outage's note that way, and a new timetable with five periods.
- **The report bar hides the tiles, and stays as long as Undo does.** In a window of 1366 by 650, after a report with a note, Tab put the focus behind the bar on 7 of 15 tiles. At 320 by 225, which is 1280 by 900 at 400% zoom, it leaves a strip of 16 pixels to see them through.
- **One Backspace too many takes someone off a service.** In "Add staff", type two letters and press Backspace three times. The last person's removal is saved at once, with no question.
- **Going back to older data lets an old screen end a newer outage.** Report an outage, and select its tile. Restart on data from just before that report, and report another outage on that option from elsewhere. The tile shows the new one, but stays selected, and "Report working" is accepted. I used a copy of the stopped server's folder, and not out/backup.
- **Disabling an editor leaves their invitations working,** even one that makes another editor. People doesn't say who invited whom.
- **An editor isn't told when an invitation can't be delivered.** If the relay refuses the address, People still says "Invited", and only the server's log says otherwise.
- **Nobody's name can be corrected once they've joined.** Every editor that ADMIN_EMAIL adds is "Portal editor", so a history can't tell two of them apart.
- **In high contrast, the map loses its line,** and the route's stops look like the others. The written directions are still right.
