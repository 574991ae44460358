# Laundry Booking Calendar Publisher

A laundry room's booking panel exports only a flat list, with no booking numbers. This command turns
each new list into one iCalendar file for each apartment. It joins back-to-back slots and compares them
with what it published last time, so that moved and canceled bookings update properly in residents'
calendars. It can also give each tenancy a private feed to subscribe to. NOTES.md has the finer rules.

## Publishing calendars

    laundry-calendar LIST FOLDER [--now TIME] [--allow-mass-cancel] [--tenants REGISTER --site SITE]
    laundry-calendar --new-keys N

`stet build` builds the command as tmp/main. Run it on each new export, always with the same FOLDER,
since the files there are its only memory. The list is UTF-8 CSV with semicolons, commas or tabs. Its
times are Swedish, and other columns are ignored. `--now` gives a Swedish date and time, at least to the
minute, to use in place of the clock's.

    cat > monday.csv <<END
    apartment;room;date;start;end
    1101;Tvättstuga 1;2027-01-04;07:00;10:00
    1101;Tvättstuga 1;2027-01-04;10:00;13:00
    1102;Tvättstuga 2;2027-01-07;16:00;19:00
    1201;Tvättstuga 1;2027-01-08;19:00;22:00
    END
    cat > tuesday.csv <<END
    apartment;room;date;start;end
    1102;Tvättstuga 2;2027-01-09;10:00;13:00
    END
    tmp/main monday.csv calendars --now 2027-01-04T06:00
    tmp/main tuesday.csv calendars --now 2027-01-05T06:00

That writes calendars/1101.ics, 1102.ics and 1201.ics, and prints the following. On Tuesday, 1101's
booking has passed, so it stays as it was.

    1101 added: Tvättstuga 1, 2027-01-04 07:00–13:00
    1102 added: Tvättstuga 2, 2027-01-07 16:00–19:00
    1201 added: Tvättstuga 1, 2027-01-08 19:00–22:00
    1102 moved: Tvättstuga 2, 2027-01-09 10:00–13:00 (was Tvättstuga 2, 2027-01-07 16:00–19:00)
    1201 canceled: Tvättstuga 1, 2027-01-08 19:00–22:00

An export that stops early looks like a wave of cancellations. So a run is refused if it would cancel at
least five events, and they're more than half of the confirmed ones that haven't begun. If they're real,
run it again with `--allow-mass-cancel`, which lifts no other refusal.

| Exit code | Meaning |
|-|-|
| 0 | Every calendar is up to date, and with `--site` so is every feed. |
| 1 | Some calendars or feeds couldn't be updated or removed, but the others were. Or SITE has files that are named like calendars, which stay public until you remove them. |
| 2 | The run was refused, and changed no calendar or feed. The message says why. |
| 101 | The calendars were saved, but the report couldn't be printed. A panic also exits with 101, and says so. |
| 141 | The calendars were saved, but the report's reader had gone, as after `\| head`. |

## Feeds and reminders

With `--tenants` and `--site`, each row of the register gets the feed SITE/KEY.ics, with just the events
that start in that tenancy. Put SITE on a web host, and give each tenant their own address. The register
is CSV like the list, and has to end with a line break. Both dates are inclusive, and an empty `until`
means no end. `--new-keys N` prints up to 10,000 keys to use in it.

    cat > tenants.csv <<END
    apartment;from;until;key;remind
    1101;2020-01-01;2027-01-30;$(tmp/main --new-keys 1);720
    1101;2027-02-01;;$(tmp/main --new-keys 1);off
    END
    cat > list.csv <<END
    apartment;room;date;start;end
    1101;Tvättstuga 1;2027-01-30;07:00;10:00
    1101;Tvättstuga 1;2027-01-31;07:00;10:00
    1101;Tvättstuga 1;2027-02-02;16:00;19:00
    END
    tmp/main list.csv calendars --now 2027-01-25T06:00 --tenants tenants.csv --site site

The first booking goes to the old tenant's feed, and the last to the new one's. The apartment is vacant
on the 31st, so that day's is in no feed.

    1101 added: Tvättstuga 1, 2027-01-30 07:00–10:00
    1101 added: Tvättstuga 1, 2027-01-31 07:00–10:00 [no tenant]
    1101 added: Tvättstuga 1, 2027-02-02 16:00–19:00
    1101 feed created: from 2020-01-01
    1101 feed created: from 2027-02-01

For a move-in, fill in the old tenant's last day, and add a row with a new key. To withdraw a leaked
address, give its row a new key, since each run removes the feeds whose keys aren't in the register. A
run is refused if a key's feed is another apartment's, as after sorting just one column. To correct a
number on purpose, give the row a new key or delete its feed.

Each event reminds the resident an hour before it starts, and 15 minutes before it ends. The optional
column `remind` changes the first of those. It takes a whole number of minutes from 5 to 1440, `off`, or
nothing for the usual hour. Check the column's name, since a misspelled one is ignored without a word,
and everyone then goes by an hour.

## Warnings and limits

These can cancel a booking by mistake, or lose its history:

- **Keep the time right.** If the clock or `--now` is earlier than the export, bookings that have passed
  look canceled. A run only notices a time that's before the last change to some calendar.
- **The panel's clock may be at most five minutes fast.** A published slot stays from five minutes
  before its start, so a real cancellation or move in those minutes is missed.
- **A list that's cut near its end** cancels what it lacks, if that's too little to be refused.
- **Stray quotes,** such as ditto marks, get a list or a register refused. That goes by counting
  separators, so a real note with line breaks and many separators is refused too, and quotes can still
  hide a row whose line has too few or too many.
- **A mistyped FOLDER** is made afresh. The feeds lose their past events, and the coming ones get new
  UIDs, until a run with the right FOLDER.
- **Restoring an older calendar** lowers its revisions, so calendar apps may ignore the next changes.
- **Two buildings that share a SITE** remove each other's feeds.

These can show bookings to the wrong people:

- **Keep FOLDER private,** since its names can be guessed and its files have earlier tenants' bookings.
  A run refuses a SITE that is FOLDER or contains FOLDER, LIST or REGISTER, and a FOLDER that has feeds.
  It doesn't notice a link in SITE that leads to them, or a SITE with no feeds yet that's given as FOLDER.
- **Turn off the host's folder listing,** or anyone can read all the keys.
- **Give both `--tenants` and `--site` on every run.** A run without them updates no feed, can join two
  tenants' slots or move one's event to the other's booking, and puts reminders back to an hour.
- **Never reuse a key,** even one that was withdrawn. No run notices that, or keys that change places
  within one apartment, or a wrong number in the list or beside a new key.
- **A register that's cut between rows** isn't noticed. The run removes the missing rows' feeds, and may
  take one tenant's cancellation and the next one's booking for a move. The event then stays with the
  next tenant even once the register is restored, and the old feed shows no cancellation.
- **An early move-out** puts the old tenant's later bookings in the new tenant's feed, even if the same
  run cancels them. They leave the old feed with no cancellation.

## What's proved

The proofs start from the rows that were read, and say nothing of a run that panics or runs out of
memory. Those on tenancies, feeds and chosen reminders need `--tenants` and `--site` on every run.

- An event's revision rises by one if its room, slots, status or reminder change, and otherwise nothing
  in it changes. No event is removed or has its UID changed.
- An event whose start has come by the run's time is never canceled, and a confirmed slot stays from
  five minutes before its start.
- Each listed slot that isn't over is in a confirmed event of its own tenancy, with that tenancy's
  reminder. A confirmed event that's more than five minutes off has only listed slots.
- An apartment's calendar is the same whatever the list says about the others, though their
  cancellations can get the whole run refused.
- A tenancy's back-to-back slots in one room are one event until they're over, and an unchanged booking
  keeps its event. That's not proved for a file that was edited by hand, or if the register's dates change
  while two of an apartment's events touch.
- Every line of a file fits in 75 bytes and splits no character, and a saved calendar reads back exactly
  as it was.
- A refused run changes no calendar or feed. A run saves nothing if a calendar that it read was changed
  after the run's time, or if it would cancel too much without `--allow-mass-cancel`.
- A run that reports no problem has saved every change, brought every feed up to date and removed the
  withdrawn ones that it found.
- A feed is given just the events that start in its tenancy, from a calendar that's already on the disk.
  It's never written over a feed that was just read as an undamaged one of another apartment.

## What's only tested

Reading the command line, the list, the register and Swedish time is only tested, so privacy also
depends on each row being read as its own apartment's. The tests also cover these:

- A run with nothing wrong in it goes ahead, and its files get the right names in the right folders.
- A changed booking is taken for the likeliest event, and publishing the same list again changes nothing.
- A damaged calendar is left alone, and an unsafe SITE or a key in the wrong row refuses the run.
- Stray quotes hide no row, new keys differ, and no key is printed.
- A crash, a failing disk or a second run at the same time leaves each file whole, and the next run
  finishes the work.
- The events' texts, the report and the exit codes are right.

A second parser has read the files, but they haven't been tried in a real calendar app.
