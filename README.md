# Laundry Booking Calendar Publisher

Turns a laundry panel's successive booking lists into one iCalendar file for each apartment. It joins
back-to-back slots, compares them with the calendars that it published last time, and works out which
bookings are unchanged, moved or canceled, so that events update properly in residents' calendars.

## Running it

    laundry-calendar LIST FOLDER [--now TIME]

`stet build` builds it, as tmp/main. Run it on each new export, always with the same FOLDER, since the
files there are its only memory. `--now` gives a Swedish time to use in place of the clock's. It
mustn't be earlier than the export, or bookings that have passed will look canceled. The same goes for
a clock that's set back. That's noticed only if it's set to before a calendar's last change, since a
run that changes nothing leaves no record.

    cat > monday.csv <<END
    apartment;room;date;start;end
    1101;Tvättstuga 1;2027-01-04;07:00;10:00
    1101;Tvättstuga 1;2027-01-04;10:00;13:00
    1102;Tvättstuga 2;2027-01-07;16:00;19:00
    1201;Tvättstuga 1;2027-01-08;19:00;22:00
    END
    cat > tuesday.csv <<END
    apartment;room;date;start;end
    1102;Tvättstuga 2;2027-01-09;10:00;13:00
    END
    tmp/main monday.csv calendars --now 2027-01-04T06:00
    tmp/main tuesday.csv calendars --now 2027-01-05T06:00

That writes calendars/1101.ics, 1102.ics and 1201.ics, and prints the following. On Tuesday, 1101's
booking has passed, so it stays as it was.

    1101 added: Tvättstuga 1, 2027-01-04 07:00–13:00
    1102 added: Tvättstuga 2, 2027-01-07 16:00–19:00
    1201 added: Tvättstuga 1, 2027-01-08 19:00–22:00
    1102 moved: Tvättstuga 2, 2027-01-09 10:00–13:00 (was Tvättstuga 2, 2027-01-07 16:00–19:00)
    1201 canceled: Tvättstuga 1, 2027-01-08 19:00–22:00

The list is UTF-8 CSV, with semicolons, commas or tabs. Its times are Swedish, and other columns are
ignored. Each event reminds the resident an hour before it starts, and 15 minutes before it ends.
Give each resident only their own file. NOTES.md has the finer rules.

| Exit code | Meaning |
|-|-|
| 0 | Every calendar is up to date. |
| 1 | Some calendars couldn't be updated, as when a file is damaged. The others were. |
| 2 | The command line, the list or the folder couldn't be used, and no calendar was changed. |

## What's proved

These hold for every list, calendar and time, of the step that turns an apartment's last calendar into
its next one. Nothing but that step's result is ever saved.

- An event's revision rises by one if its room, slots or status change. Otherwise nothing in it changes.
  A new event starts at 0.
- An event that has begun is never canceled, and one that's over never changes.
- No event is removed, or has its UID changed.
- The result is the same whatever the list says about other apartments.
- Each of the apartment's listed slots that isn't over is in a confirmed event, and a confirmed event
  that hasn't begun has only slots that are listed for the apartment.

It's also proved that folding makes no line longer than 75 bytes.

## What's only tested

- Reading the list and the time, and writing each calendar to its own file and reading it back. The
  proofs above reach residents only through these. The files are checked by a second parser, but haven't
  been tried in a real calendar app.
- That all back-to-back slots are joined, that no booking is shown twice, that UIDs differ, and which
  event a changed booking is taken for.
- That publishing the same bookings again changes nothing, even as the panel drops their slots.
- That a crash, a failing disk or a second run at the same time leaves each file whole, and that the next
  run finishes the work.

Each run checks that a calendar's file is whole and is that apartment's, and that the clock isn't behind
its last change. If not, it leaves that file alone.
