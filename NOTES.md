# Notes

## Rules that must always hold
1. My event's revision number rises by one when the event changes, and at no other time. A new reminder is a change, and counts as one with any other in the same run.
2. From five minutes before my published slot starts, no list takes it from my calendar: it stays confirmed, in its room and at its time. Once my booking's time has come, it's never marked canceled. That stops at a clock or a `--now` that's set back: a booking that had begun by the last change to any readable calendar is safe whatever the time, but one that began after it can be canceled by a run whose time is between that change and its start.
3. My file reveals nothing about another apartment's bookings, and while my feed names my apartment, it's never given any of them.
4. An event keeps its identity for good: it never leaves my file, and its UID never changes or is given to another. Changing a key or deleting a feed changes no event.
5. My calendar shows every slot that I still hold, and no coming slot that I've given up, apart from those that rule 2 keeps. Within my tenancy, my back-to-back slots in one room are one event, and no time that's still to come is shown twice.
6. A booking that I haven't changed keeps its event, and is never canceled and added anew. If the register splits it, its first part keeps the event.
7. An unreadable list, a damaged calendar or a crash never cancels my bookings or starts their history again. A refused run changes no calendar or feed, and the next run behaves as if it had never happened.
8. My feed is never given another tenancy's event, and while the register is unchanged, none of mine leaves it. That takes `--tenants` and `--site` on every run. A UID that's made in such a run doesn't show how many events other tenancies have had.
9. Even after a crash, my feed shows no revision that wasn't saved in my apartment's file. After a run with `--site` that exits with 0, it's up to date.
10. A run never prints a key, even in an error, in capitals or inside a longer word, whatever slip the register has. That doesn't cover one that's typed into the list, or into a path on the command line.
11. My coming bookings remind me when I chose, whatever any other tenant chose. That takes `--tenants` and `--site` on every run. Choosing a reminder never adds, moves or cancels a booking.
12. Stray quotes never hide my row, or join it to my neighbor's. That takes rows with the header's number of separators.

## Other rules

### Reading the list and the register
- The separator is the one, of semicolons, commas and tabs, with which the header has the needed columns. If none or several fit, the shape of the first rows decides, and then bars may be found too.
- One bad row refuses the whole file, and so does a repeat of a column name that's read. Other names may repeat. If two of the register's rows clash, the message gives the later one's line.
- A file with only its header is valid. Such a list cancels every booking that hasn't begun, unless that's too many, and such a register withdraws every feed.
- If the list's last column is the apartment or the room, its last row has to end with a line break. Otherwise it may have been cut short, as 1102 to 110, and the list is refused.
- A file is refused for a stray quote if any cell, in the header too, has a line break and at least as many of the file's separators as stand between the header's columns. So is one whose header has a line break after the needed names, if every line of the file has equally many separators. The message gives the line where the row begins. A lone carriage return in a cell counts as a line break, and any other ignored cell may have them.
- An apartment's number has digits, A to Z and hyphens. Small letters count as capitals, and leading zeros matter. In the register, but not in the list, it can't have 32 letters or digits in a row, since that could be a key and the report would print it.
- Rooms are compared exactly, apart from spaces around them.
- A time in the list may have seconds. A slot may end at 24:00, and one whose end is before its start ends the next day.
- A time that the clocks repeat is the first of the two. One that they skip is the moment that they jump, so a slot that lies wholly in the skipped hour is left out.
- A `remind` cell may have spaces around it, leading zeros, or capitals as in `Off`, but a number has digits alone. Anything else makes its row bad.

### Bookings and events
- The list is taken to hold every slot that hasn't begun. A booking that it lacks is canceled, and comes back only if a later list has it before it's over.
- Repeated and overlapping slots are joined like back-to-back ones. A slot that's already over is never added to a calendar, and a new slot isn't joined to an event that's over.
- A slot in a confirmed event counts as begun from five minutes before its start (06:55:00, for 07:00), and so does an event that starts with it. That's what "begun" and "under way" mean here. A slot that's new on the list gets no such margin, and when a slot is over goes by the clock.
- A booking that's under way can still gain or lose later slots. A row that has begun keeps its length, so if 07:00–13:00 is relisted at 08:00 as 07:00–10:00, the calendar still shows it until 13:00.
- A booking is matched to an event of its own tenancy by the first of these that fits: it's unchanged; it continues one that's under way; it overlaps one in the same room; it has a canceled one's room and time, which then comes back; it starts within 169 hours (a week, and a clock change) of one that vanished before it began. Among equal matches the nearest start wins, then the same room, and then the event that was published first.
- When a booking is split, one part keeps the event and the other is new. When two are merged, one keeps its event and the other is canceled. If both have begun, the earlier keeps its event and takes in all the slots, and the later is canceled and never moved.
- A booking whose slots change within the same room and time gets a new revision, since its description lists them. That's printed as "slots changed".
- In judging whether a run cancels too much, only the calendars that could be read count. A move isn't a cancellation, and the events that the run adds aren't part of the total. A merged event counts as canceled, and so do one whose booking moved to another tenancy and one in a calendar that then can't be saved.

### Tenancies and reminders
- A slot belongs to the tenancy in which it starts, and an event goes with its first slot. An apartment's vacant days are all one tenancy, so a booking can move from before a tenant's stay to after it. An apartment that the register lacks is always vacant.
- A canceled or past event isn't trimmed if the register puts a boundary between its slots. It goes whole to its first slot's feed, where it shows the next tenancy's adjoining slots.
- If a changed register takes away the boundary between two events that touch, they're merged like any others. But if they overlap and both have begun by the clock, rule 2 outranks rule 5: the later stays confirmed with just its first slot, which is then shown twice.
- A run with no register puts a running number in each new UID, and a feed shows that UID as it is.
- A new reminder goes to each of the tenancy's confirmed events that isn't over, in the feed and in the apartment's file, and gets no line in the report. A vacant day goes by an hour.
- An event gets its tenancy's reminder even if it's under way, or the time to ring has passed. So does one that's booked again, or that a changed register passes to another tenancy. A canceled event has no reminders.
- A reminder counts elapsed time, so across a clock change 1440 minutes isn't the same time of day.

### FOLDER
- The calendars are in English. An apartment has no file until it has an event, and a file is rewritten only when an event changes. Files that aren't named like 1102.ics or like a feed are ignored.
- Deleting a file starts that apartment afresh, and takes its old events from its feeds. An old UID then recurs only for the same booking, published with the same `--now`.
- A calendar that's a dangling link within FOLDER is taken for a deleted one, so if the apartment has nothing listed, its feeds are emptied and nothing is printed. With a listed booking, the run exits with 1 and leaves them alone.
- Any change dates its calendar, even a new reminder. One calendar that's dated in the future stops the whole run, until that time comes or the file is restored or deleted.
- A file is left alone if it's cut short, isn't this program's or that apartment's, or has a property that makes no sense. It has no checksum, so damage that leaves it well formed, such as a changed digit or a whole event taken out, is taken for what was published, and rule 7 can't cover it.
- A confirmed event's reminder is read back from its alarm. If that has lost its trigger, or has one that no row could ask for, the calendar counts as damaged. If the whole alarm is gone, it's taken for `off`.
- If a file has a name of 32 digits and can't be read as a calendar, the message has `(32 digits)` in place of its name, which may be a key.
- A refused run reports only the refusal, and not any calendars that it couldn't read.
- If some calendars couldn't be updated, and the report can't be printed either, the exit code is 1 and not 101.
- A change isn't saved if it would take a time outside the years 0 to 9999 in UTC, or a revision above 2,147,483,646, since the file couldn't be read again. The run exits with 1.
- If FOLDER can't be synced to the disk, no feed is written, but withdrawn ones are still removed.

### SITE
- A SITE whose path can't be followed far enough to tell what it contains, as with `missing/../site`, refuses the run. One that can't be made doesn't: the calendars are saved, and the run exits with 1.
- Each row has its feed from the next run on, so a tenant can subscribe before they arrive. One with no events has a definition of UTC instead, since iCalendar requires at least one component.
- No link in SITE is followed. A feed that's a link or a folder, or can't be read, is left alone and counts as one that can't be written. A link or an empty folder that's named like a withdrawn feed is removed.
- A feed names its apartment by its X-LAUNDRY-APARTMENT line, even if the rest is damaged. If keys have other apartments' feeds, the refusal gives the first such row's line. A feed that's missing or names no apartment refuses nothing. If a feed turns out to be another apartment's only when it's to be written, as after a read that failed once, it's left alone and the run exits with 1.
- A feed in FOLDER, or a calendar in SITE, is known by its name alone, so a link or a folder with such a name counts too. Folders below them aren't searched, and a name of 32 digits could be either, so it counts as neither. A feed in FOLDER refuses even a run without `--site`. Calendars in SITE are counted in a message, after the usual work.
- A run that's killed may leave a hidden draft of a feed, with a name that ends in `.saving~`. It's safe to delete when no run is going.
