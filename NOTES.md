# Notes

## Open questions
- What does the panel's export look like? The spec says only "a flat list". It's taken to be UTF-8 CSV with the columns apartment, room, date, start and end, and to hold every slot that hasn't begun. If the panel exports only the next few days, a booking that leaves that window is canceled.
- When is a booking moved, and not canceled and replaced? With no booking numbers it's a guess. One that vanishes is taken to have moved if the same apartment gains one within a week of it.
- Should the calendars be in Swedish? They're in English, as the spec is.
- How do the files reach the residents? Their names are easy to guess, so whatever serves or sends them has to give each resident only their own.

## Rules that must always hold
1. My event's revision number rises by one when the event changes, and at no other time.
2. Once my booking's time has come, it's never marked canceled, whether or not it's still on the list.
3. My file reveals nothing about another apartment's bookings.
4. An event keeps its identity for good: it never leaves my file, and its UID never changes.
5. My calendar shows every slot that I hold, and no coming slot that I've given up.
6. A bad list, a damaged calendar or a crash never cancels my bookings or starts their history again.
