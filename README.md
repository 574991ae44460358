# Laundry Booking Calendar Publisher

Turns a laundry panel's successive booking lists into one iCalendar file for each apartment. It joins
back-to-back slots, compares them with the calendars that it published last time, and works out which
bookings are unchanged, moved or canceled, so that events update properly in residents' calendars.

## Running it

    laundry-calendar LIST FOLDER [--now TIME] [--allow-mass-cancel]

`stet build` builds it, as tmp/main. Run it on each new export, always with the same FOLDER, since the
files there are its only memory. `--now` gives a Swedish date and time, at least to the minute, to use
in place of the clock's. It mustn't be earlier than the export, or bookings that have passed will look
canceled. The same goes for a clock that's set back. A run refuses a time that's before the last change
to any calendar, but can't notice more than that, since a run that changes nothing leaves no record.

    cat > monday.csv <<END
    apartment;room;date;start;end
    1101;Tvättstuga 1;2027-01-04;07:00;10:00
    1101;Tvättstuga 1;2027-01-04;10:00;13:00
    1102;Tvättstuga 2;2027-01-07;16:00;19:00
    1201;Tvättstuga 1;2027-01-08;19:00;22:00
    END
    cat > tuesday.csv <<END
    apartment;room;date;start;end
    1102;Tvättstuga 2;2027-01-09;10:00;13:00
    END
    tmp/main monday.csv calendars --now 2027-01-04T06:00
    tmp/main tuesday.csv calendars --now 2027-01-05T06:00

That writes calendars/1101.ics, 1102.ics and 1201.ics, and prints the following. On Tuesday, 1101's
booking has passed, so it stays as it was.

    1101 added: Tvättstuga 1, 2027-01-04 07:00–13:00
    1102 added: Tvättstuga 2, 2027-01-07 16:00–19:00
    1201 added: Tvättstuga 1, 2027-01-08 19:00–22:00
    1102 moved: Tvättstuga 2, 2027-01-09 10:00–13:00 (was Tvättstuga 2, 2027-01-07 16:00–19:00)
    1201 canceled: Tvättstuga 1, 2027-01-08 19:00–22:00

The list is UTF-8 CSV, with semicolons, commas or tabs. Its times are Swedish, and other columns are
ignored. Each event reminds the resident an hour before it starts, and 15 minutes before it ends.
Give each resident only their own file. NOTES.md has the finer rules.

The panel's clock may be a little fast, so a slot that's published in a confirmed event counts as begun
from five minutes before its start, and then stays whatever the list says. That has two limits. A real
cancellation or move in those five minutes is missed, and a panel that's more than five minutes fast can
still cancel a booking.

An export that stops early looks like a wave of cancellations. So a run is refused if it would cancel at
least five events, and they're also more than half of the confirmed events that haven't begun, in all the
calendars that could be read. If the cancellations are real, as when the laundry closes for repairs, run
it again with `--allow-mass-cancel`, which lifts no other refusal. A smaller loss can't be told from real
cancellations, so a list that's cut near its end still cancels what it lacks.

| Exit code | Meaning |
|-|-|
| 0 | Every calendar is up to date. |
| 1 | Some calendars couldn't be updated, as when a file is damaged. The others were. |
| 2 | The command line, the list, the folder or the time couldn't be used, or the run would cancel too much. No calendar was changed. |
| 101 | The report couldn't be printed, as on a full disk, but the calendars were still saved. If some couldn't be updated as well, the code is 1. A panic also exits with 101, and says so. |
| 141 | The report's reader had gone, as after `\| head`, but the calendars were still saved. |

## What's proved

**From one calendar to the next,** for every list, calendar and time:

- An event's revision rises by one if its room, slots or status change. Otherwise nothing in it changes.
  A new event starts at 0.
- From five minutes before a confirmed slot starts, it stays in a confirmed event, in its room and at
  its time.
- An event whose start has come is never canceled, and one that's over never changes.
- No event is removed or has its UID changed, and no two in a calendar have the same UID.
- The result is the same whatever the list says about other apartments, though their cancellations can
  get the whole run refused.
- Each of the apartment's listed slots that isn't over is in a confirmed event, and a confirmed event
  whose start is still to come has only slots that are listed for the apartment or count as begun. An
  event is in one room, with no gap.
- No event that's more than five minutes off is canceled while another is added that starts within a
  week of it.

**Joining and identity,** for every calendar that this program has built up from an empty one. They may
not hold for a file that was edited by hand so that its events overlap or touch, and no run checks that.

- No two confirmed events that aren't over overlap or are back to back in one room. So a booking is one
  event, and no time is shown twice.
- A confirmed event stays just as it was if its slots that don't count as begun are still listed, and
  the apartment has gained none that touches it.
- An event that counts as begun keeps its room, and still spans the time that it was to start at. It's
  canceled only if it's merged into an earlier event.
- An event that's under way has no slot still to come that isn't listed, unless that counts as begun.

**The files:**

- Every line of a file fits in 75 bytes, splits no character and ends with CR LF. Unfolding gives back
  the lines that were written.
- A saved calendar reads back exactly as it was, if nothing else has changed the file. Read as another
  apartment's, it's refused.

**A run:**

- All that it saves to an apartment's file is the update of the calendar that it read from there,
  by the list that the command names, for the time of `--now` or the clock. Only a missing file counts
  as an empty calendar.
- It reads the list after it takes the lock, and the clock after the list.
- If it reports no problem, it has saved every change, for each apartment that's on the list or has a
  file. It rewrites no file whose calendar is unchanged.
- Without `--allow-mass-cancel`, it saves nothing if it would cancel at least five events that are more
  than half of the confirmed ones that don't count as begun, over all the calendars that it read. No
  other run is refused for that reason. The calendars are all that's ever saved, so a refused run leaves
  nothing for the next one to find.
- It tries to read every calendar first, and saves nothing if any that it read was changed later than
  the run's time. So a booking that had begun by that change is never canceled, however the clock is
  set.

That last rule is all that guards against a clock that's set back. Say that a booking for Tuesday is
published on Monday at 06:00, and a run on Thursday finds it gone and changes no calendar. If the clock is
then set back to Monday at 07:00, the next run cancels the booking, though it had passed.

The proofs say nothing of a run that panics or runs out of memory.

## What's checked on each run

A file is left alone if it's cut short, isn't this program's or that apartment's, or has a property
that makes no sense. The same goes if its next version would have a time or a revision that the format
can't hold. Damage that leaves a well-formed file, such as a changed digit in a revision or a whole
event taken out, isn't noticed.

## What's only tested

- Reading the command line and the list, and Swedish time. The proofs start from the rows that were
  read, so privacy also depends on each row being read as its own apartment's.
- That an apartment's file is named by its number. The proofs show that it's read and saved by one
  name, but can't see what that name is.
- Which event a changed booking is taken for, if it doesn't count as begun.
- That an apartment that's started afresh doesn't get an old UID for a different booking.
- That publishing the same bookings again changes nothing, even as the panel drops their slots.
- The titles, descriptions and reminders, what's printed, and the exit codes.
- That others can read the files. They're checked by a second parser, but haven't been tried in a real
  calendar app.
- That ordinary times and revisions are accepted, and that a damaged file is refused.
- That a crash, a failing disk or a second run at the same time leaves each file whole, and that the next
  run finishes the work.
