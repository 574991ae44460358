#!/bin/sh
# Publishes two lists with the built program, $PROGRAM, by the real clock.
set -eu

header='apartment;room;date;start;end'
printf '%s\n1102;Tvättstuga 1;2999-01-08;07:00;10:00\n' "$header" > list.csv
"$PROGRAM" list.csv calendars
grep -q '^DTSTART:29990108T060000Z' calendars/1102.ics
grep -q '^STATUS:CONFIRMED' calendars/1102.ics

echo "$header" > list.csv
"$PROGRAM" list.csv calendars
grep -q '^STATUS:CANCELLED' calendars/1102.ics
grep -q '^SEQUENCE:1' calendars/1102.ics
