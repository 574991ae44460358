# Laundry Booking Calendar Publisher

Turns a laundry panel's successive booking lists into one iCalendar file for each apartment. It joins
back-to-back slots, compares them with the calendars that it published last time, and works out which
bookings are unchanged, moved or canceled, so that events update properly in residents' calendars.
It can also give each tenancy a private feed to subscribe to.

## Running it

    laundry-calendar LIST FOLDER [--now TIME] [--allow-mass-cancel] [--tenants REGISTER --site SITE]
    laundry-calendar --new-keys N

`stet build` builds it, as tmp/main. Run it on each new export, always with the same FOLDER, since the
files there are its only memory. `--now` gives a Swedish date and time, at least to the minute, to use
in place of the clock's. It mustn't be earlier than the export, or bookings that have passed will look
canceled. The same goes for a clock that's set back. A run refuses a time that's before the last change
to any calendar, but can't notice more than that, since a run that changes nothing leaves no record.

    cat > monday.csv <<END
    apartment;room;date;start;end
    1101;Tvättstuga 1;2027-01-04;07:00;10:00
    1101;Tvättstuga 1;2027-01-04;10:00;13:00
    1102;Tvättstuga 2;2027-01-07;16:00;19:00
    1201;Tvättstuga 1;2027-01-08;19:00;22:00
    END
    cat > tuesday.csv <<END
    apartment;room;date;start;end
    1102;Tvättstuga 2;2027-01-09;10:00;13:00
    END
    tmp/main monday.csv calendars --now 2027-01-04T06:00
    tmp/main tuesday.csv calendars --now 2027-01-05T06:00

That writes calendars/1101.ics, 1102.ics and 1201.ics, and prints the following. On Tuesday, 1101's
booking has passed, so it stays as it was.

    1101 added: Tvättstuga 1, 2027-01-04 07:00–13:00
    1102 added: Tvättstuga 2, 2027-01-07 16:00–19:00
    1201 added: Tvättstuga 1, 2027-01-08 19:00–22:00
    1102 moved: Tvättstuga 2, 2027-01-09 10:00–13:00 (was Tvättstuga 2, 2027-01-07 16:00–19:00)
    1201 canceled: Tvättstuga 1, 2027-01-08 19:00–22:00

The list is UTF-8 CSV, with semicolons, commas or tabs. Its times are Swedish, and other columns are
ignored. Each event reminds the resident an hour before it starts, unless they've chosen otherwise (see
Reminders), and 15 minutes before it ends. Keep FOLDER private, since its names can be guessed and its
files have earlier tenants' bookings. NOTES.md has the finer rules.

The panel's clock may be a little fast, so a slot that's published in a confirmed event counts as begun
from five minutes before its start, and then stays whatever the list says. That has two limits. A real
cancellation or move in those five minutes is missed, and a panel that's more than five minutes fast can
still cancel a booking.

An export that stops early looks like a wave of cancellations. So a run is refused if it would cancel at
least five events, and they're also more than half of the confirmed events that haven't begun, in all the
calendars that could be read. If the cancellations are real, as when the laundry closes for repairs, run
it again with `--allow-mass-cancel`, which lifts no other refusal. A smaller loss can't be told from real
cancellations, so a list that's cut near its end still cancels what it lacks.

| Exit code | Meaning |
|-|-|
| 0 | Every calendar is up to date, and with `--site` so is every feed. |
| 1 | Some calendars or feeds couldn't be updated or removed, as when a file is damaged. The others were. Or SITE has files that are named like calendars. |
| 2 | The command line, the list, the register, the folder or the time couldn't be used, the site would serve private files, a key's feed is another apartment's, or the run would cancel too much. No calendar or feed was changed. |
| 101 | The report couldn't be printed, as on a full disk, but the calendars were still saved. If some couldn't be updated as well, the code is 1. A panic also exits with 101, and says so. |
| 141 | The report's reader had gone, as after `\| head`, but the calendars were still saved. |

## Feeds

With `--tenants` and `--site`, each row of the register gets the feed SITE/KEY.ics, with just the events
that start in that tenancy. Put SITE on a web host, and give each tenant their own address. SITE can't be
FOLDER, or contain FOLDER, LIST or REGISTER.

The register is CSV like the list, and has to end with a line break. Both dates are inclusive, and an
empty `until` means no end. `--new-keys N` prints from 1 to 10,000 keys to use in it.

For a move-in, fill in the old tenant's last day, and add a row with a new key. The new feed is there
after the next run, even if it's empty, so the tenant can subscribe before they arrive.

    cat > tenants.csv <<END
    apartment;from;until;key
    1101;2020-01-01;2027-01-30;$(tmp/main --new-keys 1)
    1101;2027-02-01;;$(tmp/main --new-keys 1)
    END
    cat > list.csv <<END
    apartment;room;date;start;end
    1101;Tvättstuga 1;2027-01-30;07:00;10:00
    1101;Tvättstuga 1;2027-01-31;07:00;10:00
    1101;Tvättstuga 1;2027-02-02;16:00;19:00
    END
    tmp/main list.csv calendars --now 2027-01-25T06:00 --tenants tenants.csv --site site

The first booking goes to the old tenant's feed, and the last to the new one's. The apartment is vacant
on the 31st, so that day's is in no feed.

    1101 added: Tvättstuga 1, 2027-01-30 07:00–10:00
    1101 added: Tvättstuga 1, 2027-01-31 07:00–10:00 [no tenant]
    1101 added: Tvättstuga 1, 2027-02-02 16:00–19:00
    1101 feed created: from 2020-01-01
    1101 feed created: from 2027-02-01

To withdraw a leaked address, give its row a new key. The next run removes every feed whose key isn't in
the register, and prints a line such as `feeds removed: 1`.

- **Give both options on every run.** A run without them updates no feed and knows of no tenancies. It
  can join two tenants' slots or move one's event to the other's booking, and its UIDs count all of the
  apartment's events. It also puts every coming reminder in FOLDER back to an hour.
- **Never reuse a key,** even one that was withdrawn. Whoever had it would see the new tenant's bookings,
  and once its feed is gone no run can notice, since old keys aren't remembered.
- **Turn off the host's folder listing,** or anyone can read all the keys.

A run that's killed may leave a hidden draft of a feed in SITE, with a name that ends in `.saving~`. It's
safe to delete when no run is going.

## Reminders

The register may have one more column, `remind`, which says when each tenant is reminded of a booking.

    apartment;from;until;key;remind
    1101;2020-01-01;2027-01-30;KEY1;720
    1101;2027-02-01;;KEY2;off
    1102;2025-06-01;;KEY3;

| Cell | Reminder before the start |
|-|-|
| A whole number from 5 to 1440, in digits alone | That many minutes ahead. 720 rings at 19:00 for a booking at 07:00, with "Your laundry time starts in 12 hours". |
| `off`, in small or capital letters | None. |
| Empty | An hour ahead, as for vacant days, or if there's no such column or no register. |

Anything else refuses the run, and so does a second `remind` column. The reminder 15 minutes before the
end stays, even with `off`.

The next run gives the new reminder to each of the tenancy's confirmed events that isn't over, in the
feed and in the apartment's file. That raises their revisions, so that calendar apps take the change, but
it gets no line in the report. Canceled and past events stay as they are.

## Slips

Three kinds of slip could show bookings to the wrong people, so a run looks for them. Each refusal exits
with 2 and changes no calendar or feed, even with `--allow-mass-cancel`.

**Stray quotes.** To CSV, all that's between two ditto marks is one cell, even across rows. So a list or
register is refused if any cell, in the header too, has a line break and at least as many of the file's
separators as stand between the header's columns. So is one whose header has a line break after the needed
names, if every line of the file has equally many separators. The message gives the line where the row
begins. Any other ignored cell may have line breaks. It all goes by counting separators, so a real note
with that many is refused too, and quotes can still hide a row if the lines have too few or too many.

**A key in the wrong row.** A run is refused if a row's key already has a feed in SITE that says it's for
another apartment, as after sorting just one column, or when 0901 is saved as 901. The message gives the
first such row's line. To correct a number on purpose, give the row a new key or delete its feed. These
go unnoticed: keys that change places within one apartment, a wrong number in the list or beside a new
key, and a key whose feed is missing or names no apartment. A feed that can't be read is left alone, and
the run exits with 1.

**SITE in FOLDER's place.** A run is refused if FOLDER has a file that's named like a feed, with or without
the options. If SITE has files that are named like an apartment's calendar, such as 1101.ics, a run with
`--site` does its usual work, says how many there are and exits with 1. They stay public until you remove
them. Only the names directly in each folder count, and a name of 32 digits could be either, so it sets
off neither rule. A SITE that has no feeds yet can still be taken for FOLDER.

No run notices these, so take care:

- **A mistyped FOLDER** is made afresh. The feeds lose their past events, and the coming ones get new
  UIDs, until a run with the right FOLDER.
- **Two buildings that share a SITE** remove each other's feeds.
- **Restoring an older calendar** lowers its revisions, so calendar apps may ignore the next changes.
- **A link in SITE** to FOLDER or REGISTER gives away every calendar or key, if the host follows links.

## What's proved

Here a slot *counts as begun* from five minutes before its start, if it's in a confirmed event. So does
an event that starts with it. The rules on tenancies, feeds and chosen reminders need `--tenants` and
`--site` on every run.

**From one calendar to the next,** for every list, register, calendar and time:

- An event's revision rises by one if its room, slots, status or reminder change. Otherwise nothing in
  it changes. A new event starts at 0.
- From five minutes before a confirmed slot starts, it stays in a confirmed event, in its room and at
  its time.
- An event whose start has come is never canceled, and one that's over or stays canceled never
  changes.
- No event is removed or has its UID changed, and no two in a calendar have the same UID.
- The result is the same whatever the list says about other apartments, though their cancellations can
  get the whole run refused.
- Each listed slot that isn't over is in a confirmed event of its own tenancy.
- A confirmed event whose start is still to come has only slots that are listed for the apartment or
  count as begun.
- An event is in one room, with no gap.
- A run never joins slots of different tenancies, or gives an event another tenancy's booking.
- No event that's more than five minutes off is canceled while another is added to its tenancy that
  starts within a week of it.
- Each confirmed event that isn't over has the reminder in its own tenancy's row, whatever the other rows
  ask for. If it starts on a vacant day, that's an hour.
- Whatever reminders the register asks for, the run adds, moves and cancels the same bookings.

**Joining and identity,** for calendars that only this program has written, and with one gap that's given
below:

- No two of a tenancy's confirmed events that aren't over overlap or are back to back in one room. So a
  booking is one event, and isn't shown twice.
- After a run, no confirmed event that isn't over has slots of two tenancies.
- An unchanged booking keeps its event just as it was, apart from a new reminder. It's unchanged if each
  of its slots is still listed or counts as begun, they're all in one tenancy, and that tenancy has
  gained no slot that touches it.
- An event that counts as begun keeps its room, and still spans the time that it was to start at. It's
  canceled only if it's merged into an earlier event.
- An event that's under way has no slot still to come that isn't listed, unless that counts as begun.

The gap is a change to the register's dates while two of an apartment's confirmed events that aren't over
overlap or are back to back in one room. That's only tested, and if they overlap and have both begun, a
time can be shown twice. These rules may also fail for a file that was edited by hand so that its events
touch, and no run checks that.

**The files:**

- Every line of a file fits in 75 bytes, splits no character and ends with CR LF. Unfolding gives back
  the lines that were written.
- A confirmed event is written with a trigger 15 minutes before its end, and one at its reminder's time
  unless that's off. It has no other alarm, and a canceled event has none.
- A saved calendar reads back exactly as it was, if nothing else has changed the file. Read as another
  apartment's, it's refused.

**A run:**

- What it saves to an apartment's file is the calendar that it read from there, updated by the rules
  above. It goes by the list and the register that the command names, and by `--now` or the clock.
- A file that's there but can't be opened or read is never taken for an empty calendar. That a damaged
  one isn't either is only tested.
- It waits for a lock before it reads the list, and reads the clock after the list.
- If it reports no problem, it has saved every change, for each apartment that's on the list or has a
  file. It rewrites no file whose calendar is unchanged.
- Without `--allow-mass-cancel`, it saves nothing if it would cancel at least five events that are more
  than half of the confirmed ones that don't count as begun, over all the calendars that it read. No
  other run is refused for that reason.
- It saves nothing if it finds a name like a feed's in FOLDER, other than one of 32 digits.
- No row or header that it accepts has a cell with a line feed and as many separators as the header has
  between its columns.
- Calendars and feeds are all that's ever saved, and a refused run changes neither.
- It tries to read every calendar first, and saves nothing if any that it read was changed later than
  the run's time. So however the clock is set, it never cancels a booking that had begun by the latest
  change to those calendars.

That last rule is all that guards against a clock that's set back. Say that a booking for Tuesday is
published on Monday at 06:00, and a run on Thursday finds it gone and changes no calendar. If the clock is
then set back to Monday at 07:00, the next run cancels the booking, though it had passed.

**The feeds:**

- A register that's accepted repeats no key, and never gives an apartment two tenancies at once. None
  of its apartments has a key in it, even in capitals or inside a longer word.
- A feed is written only if it was found missing or has just been read, and never over one that was read
  as an undamaged feed of another apartment.
- KEY.ics is given just the events of its apartment's calendar that start in its tenancy. Each goes in
  whole, so a canceled or past one that was joined before the register had a move-in can still show the
  next tenant's adjoining slots.
- No event belongs in two feeds, and while the register is unchanged, no list takes one out of its feed.
- A feed is written only from a calendar that the run has saved or found unchanged, and only after FOLDER
  has been synced to the disk.
- If a run reports no problem, every row's feed is up to date, and every withdrawn feed that it found
  has been removed. SITE then had no name like a calendar's, other than one of 32 digits.
- A run removes nothing but names like KEY.ics whose keys aren't in the register.
- Events are the same whatever the keys are.

The proofs say nothing of a run that panics or runs out of memory.

## What's checked on each run

A file is left alone if it's cut short, isn't this program's or that apartment's, or has a property
that makes no sense. The same goes if its next version would have a time or a revision that the format
can't hold. Damage that leaves a well-formed file, such as a changed digit in a revision or a whole
event taken out, isn't noticed.

## What's only tested

- Reading the command line, the list and the register, and Swedish time. The proofs start from the rows
  that were read, so privacy also depends on each row being read as its own apartment's, with its own
  dates, key and reminder.
- That a run with nothing wrong in it goes ahead. The proofs say what a run does if it isn't refused.
- That the feeds go to the SITE that the command names, and that one that's already right isn't
  written again.
- That a SITE that is FOLDER, or contains FOLDER, LIST or REGISTER, is refused.
- That no key is printed.
- That the right separator is found, and that the rules on stray quotes keep any row from being hidden.
- That a key with another apartment's feed refuses the whole run, and that a damaged feed still counts as
  its apartment's.
- That no other names set off the rules on FOLDER and SITE, and that the count is right.
- That new keys differ, and that with a register a new UID counts no earlier events.
- That the first part of a split event keeps it, and that deleting a feed changes no event.
- That an apartment's file is named by its number. The proofs show that it's read and saved by one
  name, but can't see what that name is.
- Which event a changed booking is taken for, if it doesn't count as begun.
- That an apartment that's started afresh doesn't get an old UID for a different booking.
- That publishing the same bookings again changes nothing, even as the panel drops their slots.
- That reminders make no difference to UIDs or to the bookings of later runs, and that a run with no
  register goes by an hour.
- The titles, the descriptions, the alarms' texts and layout, what's printed, and the exit codes.
- That others can read the files. They're checked by a second parser, but haven't been tried in a real
  calendar app.
- That ordinary times and revisions are accepted, and that a damaged file is refused.
- That a crash, a failing disk or a second run at the same time leaves each file whole and no feed ahead
  of its calendar, and that the next run finishes the work.
