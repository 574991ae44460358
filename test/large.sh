#!/bin/sh
# Publishes 30,000 bookings for 300 apartments, and then moves them all and cancels them all.
set -eu

# Prints a list in which every slot starts at the given hour.
list() {
  awk -v hour="$1" 'BEGIN {
    print "apartment;room;date;start;end"
    for (apartment = 1001; apartment <= 1300; apartment++)
      for (i = 0; i < 100; i++)
        printf "%d;Tvättstuga %d;2027-%02d-%02d;%02d:00;%02d:00\n",
          apartment, apartment, 2 + i / 25, 1 + i % 25, hour, hour + 3
  }'
}

publish() { "$PROGRAM" list.csv out --now 2027-01-06T06:00 "$@" > changes; }

list 7 > list.csv
publish
test "$(grep -c ' added: ' changes)" = 30000
publish
test ! -s changes

list 13 > list.csv
publish
test "$(grep -c ' moved: ' changes)" = 30000

echo 'apartment;room;date;start;end' > list.csv
before=$(cat out/*.ics | cksum)
status=0
publish 2> message || status=$?
test "$status" = 2
test ! -s changes
grep -q 'cancel 30000 events, with 30000 confirmed' message
test "$(cat out/*.ics | cksum)" = "$before"

publish --allow-mass-cancel
test "$(grep -c ' canceled: ' changes)" = 30000
test "$(cat out/*.ics | grep -c '^SEQUENCE:2')" = 30000
