#!/bin/sh
# Publishes 30,000 bookings to 1,200 feeds, and then tries what only a real disk has.
set -eu

"$PROGRAM" --new-keys 10000 > keys
test "$(sort -u keys | grep -Ec '^[a-z0-9]{32}$')" = 10000

# Each of 300 apartments has 25 bookings a month, and a new tenant each month.
awk 'BEGIN {
  print "apartment;room;date;start;end"
  for (apartment = 1001; apartment <= 1300; apartment++)
    for (i = 0; i < 100; i++)
      printf "%d;A;2027-%02d-%02d;07:00;10:00\n", apartment, 2 + i / 25, 1 + i % 25
}' > list.csv

register() {
  awk 'BEGIN { print "apartment;from;until;key" } {
    month = 2 + (NR - 1) % 4
    printf "%d;2027-%02d-01;2027-%02d-25;%s\n", 1001 + (NR - 1) / 4, month, month, $0
  }'
}

publish() {
  "$PROGRAM" list.csv out --now 2027-01-06T06:00 --tenants "$1" --site site > printed 2>&1
}

head -n 1200 keys | register > tenants.csv
publish tenants.csv
test "$(grep -c ' feed created: ' printed)" = 1200
test "$(grep -c '^BEGIN:VEVENT' site/*.ics | grep -c ':25$')" = 1200

# The register may come through a pipe.
cat tenants.csv | publish /dev/fd/3 3<&0
test ! -s printed

# The last apartment's number is mistyped, which is found before anything is saved.
before=$(cat out/*.ics site/*.ics | cksum)
sed 's/^1300;/130;/' tenants.csv > mistyped.csv
status=0
publish mistyped.csv || status=$?
test "$status" = 2
grep -q "line 1198: this key's feed in SITE is for another apartment" printed
test "$(cat out/*.ics site/*.ics | cksum)" = "$before"

before=$(cat out/*.ics | cksum)
tail -n 1200 keys | register > tenants.csv
publish tenants.csv
test "$(tail -n 1 printed)" = 'feeds removed: 1200'
test "$(cat out/*.ics | cksum)" = "$before"

# Every tenant asks for a reminder, which revises each event once and prints nothing.
sed '1s/$/;remind/; 2,$s/$/;720/' tenants.csv > reminding.csv
for run in first again; do
  publish reminding.csv
  test ! -s printed
  test "$(cat out/*.ics site/*.ics | grep -c '^TRIGGER:-PT12H')" = 60000
  test "$(cat out/*.ics site/*.ics | grep -c '^SEQUENCE:1')" = 60000
done
before=$(cat out/*.ics | cksum)

# A link out of the site isn't followed, and the runtime doesn't log its name.
key=$(tail -n 1 keys)
ln -sf ../out/1001.ics "site/$key.ics"
status=0
publish reminding.csv || status=$?
test "$status" = 1
test "$(grep -c "$key" printed)" = 0
test "$(cat out/*.ics | cksum)" = "$before"
