# Reviews

## 2027-01-07, at dd9e447
One small bug. I found no wrong booking, revision, reminder or feed, no panic and no slow run, apart
from the gaps below.

### What I tried, with the built program
- 1,500 random histories of 25 runs each, with overlapping slots and changing tenancies and reminders.
  A separate parser checked revisions, begun slots, joins, reminders and feeds after each run. Each run
  was also repeated, and compared with one that had no reminders. Only gap 8 showed up.
- The edges: 06:54:59 and 06:55, 169 hours and a minute more, canceling 4 of 4, 5 of 10 and 5 of 9, both
  clock changes, the years 0 and 9999, and 26 kinds of `remind` cell.
- CSV with a byte-order mark, lone CRs, stray quotes, a repeated header, Latin-1 and odd room names.
- A calendar cut at every byte, or doubled. Links, pipes and folders in place of files, and SITE and
  FOLDER inside each other. Inputs through pipes, and output that's full or closed.
- Four kinds of signal during a run for 500 apartments, each followed by a run that finished the work,
  and twelve runs at once.
- 20,000 bookings for one apartment, all moved at once, which took 7 s.

### Bug
**A run prints a key that was pasted beside an apartment's number.** This is minor, since it takes a slip
in the register, and only the report shows the key.

    printf 'apartment;room;date;start;end\n' > list.csv
    key=9361a5781cc662641586d2da09b4af80
    printf 'apartment;from;until;key\n%s\n' "1101$key;2020-01-01;;$key" > tenants.csv
    tmp/main list.csv calendars --now 2027-01-25T06:00 --tenants tenants.csv --site site

- **Right answer:** no output holds the key. Rule 14 in NOTES.md says that a run never prints one, and
  excepts only the list and paths. If the cell has the key alone, the run is refused for that reason.
- **What it did:** it exited with 0, and printed the line below. In small letters, the last 32 characters
  of its first word are the name of the feed that it had just published. `1101-KEY` does the same.

      11019361A5781CC662641586D2DA09B4AF80 feed created: from 2020-01-01

### Gaps, for the owner to decide
I saw each of these. The rules allow them, but they could hurt a user. Each run exits with 0, unless it
says otherwise.

1. **An apartment's whole calendar can end up on the site.** Give SITE as FOLDER once, as in
   `list.csv site` with no options, or with the two swapped. That writes site/1101.ics, whose name anyone
   can guess, with the bookings of all the apartment's tenancies. Later, correct runs leave it there and
   say nothing. Should a run warn of such a name in SITE?
2. **A register that's cut between rows can give one tenant's event to the next, for good.** 1101 changes
   hands on February 1. The old tenant gives up January 28, and the new one books February 2. A run whose
   register lacks both rows removes their feeds and takes that for a move. With the register restored,
   the new feed has the old tenant's UID, and the old feed has no cancellation. One run without
   `--tenants` moves it too, as README.md warns. Should withdrawing most feeds need an option, as
   canceling most bookings does?
3. **Ditto marks hide rows.** If an ignored last column has just `"` in two rows running, CSV takes the
   second row for part of the first one's cell. In the list, that canceled 1102's booking. In the
   register, which people edit by hand, it removed 1102's feed. Should a cell with a line break be refused?
4. **A mistyped FOLDER rewrites the feeds.** It's made afresh, so the feeds lose their past events, and the
   coming ones get new UIDs, until a run with the right FOLDER. Two buildings that share a SITE also
   remove each other's feeds.
5. **Restoring an older calendar lowers revisions.** A feed's event went from revision 2 to a different
   revision 1, which a calendar app may ignore. NOTES.md suggests restoring as a cure for gap 6.
6. **One `--now` that's a month ahead stops the building for that month,** if its run changed a calendar.
   Later runs exit with 2, so a leaked key can't be withdrawn by the register either. The owner has
   settled the refusal, but that was before there were keys.
7. **A canceled event can show the next tenant's slot.** Publish January 31, 21:00–24:00 and February 1,
   00:00–03:00. Then put a boundary between them, and drop the first from the list. The old tenant's feed
   shows 21:00–03:00 as canceled. The owner has settled this.
8. **A tenant can be shown a time twice,** if the register loses the boundary between two overlapping
   events that have both begun. NOTES.md gives this exception.
9. **A clock that's set back can cancel a booking that has passed,** just as README.md describes.
10. **A misspelled `remind` column is ignored without a word.** With `reminder`, or a no-break space after
    the name, everyone goes by 60.
