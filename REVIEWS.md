# Reviews

## 2027-01-07, at dd9e447
One small bug. I found no wrong booking, revision, reminder or feed, no panic and no slow run, apart
from the gaps below.

### What I tried, with the built program
- 1,500 random histories of 25 runs each, with overlapping slots and changing tenancies and reminders.
  A separate parser checked revisions, begun slots, joins, reminders and feeds after each run. Each run
  was also repeated, and compared with one that had no reminders. Only gap 8 showed up.
- The edges: 06:54:59 and 06:55, 169 hours and a minute more, canceling 4 of 4, 5 of 10 and 5 of 9, both
  clock changes, the years 0 and 9999, and 26 kinds of `remind` cell.
- CSV with a byte-order mark, lone CRs, stray quotes, a repeated header, Latin-1 and odd room names.
- A calendar cut at every byte, or doubled. Links, pipes and folders in place of files, and SITE and
  FOLDER inside each other. Inputs through pipes, and output that's full or closed.
- Four kinds of signal during a run for 500 apartments, each followed by a run that finished the work,
  and twelve runs at once.
- 20,000 bookings for one apartment, all moved at once, which took 7 s.

### Bug
**A run prints a key that was pasted beside an apartment's number.** This is minor, since it takes a slip
in the register, and only the report shows the key.

    printf 'apartment;room;date;start;end\n' > list.csv
    key=9361a5781cc662641586d2da09b4af80
    printf 'apartment;from;until;key\n%s\n' "1101$key;2020-01-01;;$key" > tenants.csv
    tmp/main list.csv calendars --now 2027-01-25T06:00 --tenants tenants.csv --site site

- **Right answer:** no output holds the key. Rule 14 in NOTES.md says that a run never prints one, and
  excepts only the list and paths. If the cell has the key alone, the run is refused for that reason.
- **What it did:** it exited with 0, and printed the line below. In small letters, the last 32 characters
  of its first word are the name of the feed that it had just published. `1101-KEY` does the same.

      11019361A5781CC662641586D2DA09B4AF80 feed created: from 2020-01-01

### Gaps, for the owner to decide
I saw each of these. The rules allow them, but they could hurt a user. Each run exits with 0, unless it
says otherwise.

1. **An apartment's whole calendar can end up on the site.** Give SITE as FOLDER once, as in
   `list.csv site` with no options, or with the two swapped. That writes site/1101.ics, whose name anyone
   can guess, with the bookings of all the apartment's tenancies. Later, correct runs leave it there and
   say nothing. Should a run warn of such a name in SITE?
2. **A register that's cut between rows can give one tenant's event to the next, for good.** 1101 changes
   hands on February 1. The old tenant gives up January 28, and the new one books February 2. A run whose
   register lacks both rows removes their feeds and takes that for a move. With the register restored,
   the new feed has the old tenant's UID, and the old feed has no cancellation. One run without
   `--tenants` moves it too, as README.md warns. Should withdrawing most feeds need an option, as
   canceling most bookings does?
3. **Ditto marks hide rows.** If an ignored last column has just `"` in two rows running, CSV takes the
   second row for part of the first one's cell. In the list, that canceled 1102's booking. In the
   register, which people edit by hand, it removed 1102's feed. Should a cell with a line break be refused?
4. **A mistyped FOLDER rewrites the feeds.** It's made afresh, so the feeds lose their past events, and the
   coming ones get new UIDs, until a run with the right FOLDER. Two buildings that share a SITE also
   remove each other's feeds.
5. **Restoring an older calendar lowers revisions.** A feed's event went from revision 2 to a different
   revision 1, which a calendar app may ignore. NOTES.md suggests restoring as a cure for gap 6.
6. **One `--now` that's a month ahead stops the building for that month,** if its run changed a calendar.
   Later runs exit with 2, so a leaked key can't be withdrawn by the register either. The owner has
   settled the refusal, but that was before there were keys.
7. **A canceled event can show the next tenant's slot.** Publish January 31, 21:00–24:00 and February 1,
   00:00–03:00. Then put a boundary between them, and drop the first from the list. The old tenant's feed
   shows 21:00–03:00 as canceled. The owner has settled this.
8. **A tenant can be shown a time twice,** if the register loses the boundary between two overlapping
   events that have both begun. NOTES.md gives this exception.
9. **A clock that's set back can cancel a booking that has passed,** just as README.md describes.
10. **A misspelled `remind` column is ignored without a word.** With `reminder`, or a no-break space after
    the name, everyone goes by 60.

## 2027-01-07, second review, at d4e1db2
One new bug, which refuses a valid list or register. The first review's bug is still there. I looked
where that review didn't, and found no lost data, wrong event or slow run, apart from the gaps below.

### What I tried, with the built program
- 600 random histories of 30 runs each, for three apartments, against an exact model written apart from
  the program. It compared which event each booking got, each revision, reminder, feed and report line, and
  each refusal for canceling too much. They cross both clock changes, New Year and a leap day. The files had
  shuffled columns, three separators and awkward ignored cells. Only the bug below showed up.
- About 2,000 runs in which a system call failed or killed the run, for every file call in turn. No key
  was printed, no feed got ahead of its calendar, exit codes 0 and 2 were truthful, and the next run
  finished the work.
- Calendars from three earlier versions, which kept their bytes. With no reminders chosen, the version
  before reminders writes the same calendars, feeds and report.
- Spring and fall times from 1980 to 2104 against Python's time zones, and dates in the register such as
  1900-01-01 and 9999-12-31.
- Options in other orders and forms, odd paths and file names, hard and dangling links, another `TZ`, an
  empty environment, and the line numbers in messages.
- 10,000 feeds, which took 12 s to make and 2 s to check, and 20 years of weekly bookings for 300
  apartments, which took 3 s a run.

### Bug
**A valid list or register is refused if an ignored column has commas and line breaks.** A spreadsheet
writes such a cell for one resident to a line.

    cat > list.csv <<END
    apartment;room;date;start;end;residents
    1101;A;2027-01-28;07:00;10:00;"Berg, Anna
    Berg, Bo"
    1102;A;2027-01-29;07:00;10:00;"Ek, Cia
    Ek, Dan"
    END
    tmp/main list.csv calendars --now 2027-01-25T06:00

- **Right answer:** exit 0, with both bookings added, as happens if the commas are taken out. README.md
  says that the list is CSV with semicolons, commas or tabs, and that other columns are ignored.
- **What it did:** it exited with 2, published nothing, and blamed a header that's correct:

      laundry-calendar: line 1: the header needs the columns apartment, room, date, start and end

The register does the same, so one edit to a name can stop a small building's calendars. With 17 rows
that have names like `Ek, Dan`, one cell of three lines was enough. With 18 rows or more, I didn't see
that. Files with tabs or commas can fail alike. So can a header that has an ignored column named
`a, b, c, d, e, f, g, h, i`.

### More gaps, for the owner to decide
I saw each of these. The rules allow them, and each run exits with 0.

11. **Two keys that change places show each tenant the other's bookings, and nothing is printed.** Sorting
    just one column of the register does it. README.md says that no run can notice a reused key, but here
    the feed that's overwritten names another apartment. Should that be refused?
12. **A register that loses a leading zero empties a feed, and nothing is printed.** A spreadsheet may save
    0901 as 901. The tenant's address still works, but has no events. The only sign is `[no tenant]` when
    their bookings next change. Should the report say when events leave a feed?
13. **A link in SITE can expose FOLDER or REGISTER.** With `site/cal -> ../cal` or `site/t.csv -> ../t.csv`,
    a run that's given `cal` and `t.csv` goes ahead. A host that follows links would serve every calendar
    or key. A run that's given the links' own paths is refused.
14. **A calendar that's a dangling link is taken for a deleted one,** if the link points within FOLDER and
    the apartment has nothing listed. Its feeds are emptied, and nothing is printed. With a listed booking,
    the run exits with 1 and leaves them alone.
15. **An early move-out shows the old tenant's bookings to the new one.** If the old tenant had booked
    February 2, and the new tenancy starts on February 1, the new feed has that event, even when the same
    run cancels it. It leaves the old feed with no cancellation. The ticket on feeds asks for this.

I also saw three limits that README.md gives and the owner has settled: a header-only list cancels up to
four bookings, a cancellation in the last five minutes is missed, and a revision that's edited down in
FOLDER goes on to the feed.
