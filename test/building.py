#!/usr/bin/env python3
"""Runs $PROGRAM through a month in a building, across the spring clock change, and reads what it
publishes with a parser and time zone rules that aren't the program's own."""
import os
import random
import subprocess
from datetime import datetime, timedelta, timezone
from pathlib import Path
from zoneinfo import ZoneInfo

APARTMENTS = ["0901", "1101", "1102", "12B-1201"]
ROOMS = ["Tvättstuga 1", "Grovtvättstugan i källaren, uppgång B, bredvid cykelförrådet på gården"]
SLOT = timedelta(hours=3)


def utc(local):
    in_sweden = local.replace(tzinfo=ZoneInfo("Europe/Stockholm"))
    return in_sweden.astimezone(timezone.utc).strftime("%Y%m%dT%H%M%SZ")


def read_events(path):
    """Returns each event's properties, by UID."""
    if not path.exists():
        return {}
    contents = path.read_bytes()
    assert contents.endswith(b"\r\n")
    for line in contents.split(b"\r\n"):
        assert len(line) <= 75 and "\n" not in line.decode(), line

    events = {}
    for block in contents.decode().replace("\r\n ", "").split("BEGIN:VEVENT\r\n")[1:]:
        own_lines = block.split("END:VEVENT")[0].split("BEGIN:VALARM")[0].splitlines()
        event = dict(line.split(":", 1) for line in own_lines)
        assert block.count("BEGIN:VALARM") == (2 if event["STATUS"] == "CONFIRMED" else 0)
        assert event["UID"] not in events
        events[event["UID"]] = event
    return events


def expected_bookings(held, apartment):
    """Returns the room, start and end of each unbroken run of the apartment's slots."""
    bookings = []
    for (room, start), holder in held.items():
        if holder == apartment and held.get((room, start - SLOT)) != apartment:
            end = start
            while held.get((room, end)) == apartment:
                end += SLOT
            bookings.append((room.replace(",", "\\,"), utc(start), utc(end)))
    return sorted(bookings)


def booking(event):
    return event["LOCATION"], event["DTSTART"], event["DTEND"]


def check(before, after, expected):
    confirmed = [booking(event) for event in after.values() if event["STATUS"] == "CONFIRMED"]
    assert sorted(confirmed) == expected, (sorted(confirmed), expected)
    for uid, was in before.items():
        event = after[uid]
        if booking(event) == booking(was) and event["STATUS"] == was["STATUS"]:
            assert event == was, (event, was)
        else:
            assert int(event["SEQUENCE"]) == int(was["SEQUENCE"]) + 1


def book_and_give_up(rng, held, now):
    for _ in range(rng.randrange(5)):
        day = now + timedelta(days=rng.randrange(3))
        slot = rng.choice(ROOMS), day.replace(hour=rng.choice([7, 10, 13, 16, 19]), minute=0)
        if slot[1] > now and held.pop(slot, None) is None:
            held[slot] = rng.choice(APARTMENTS)


def run_month(folder, first_run, panel_lead):
    rng = random.Random(1)
    held, published = {}, {apartment: {} for apartment in APARTMENTS}
    for step in range(150):
        now = first_run + timedelta(hours=5 * step)
        panel_now = now + panel_lead
        book_and_give_up(rng, held, panel_now)
        rows = [
            f"{holder};{room};{start:%Y-%m-%d;%H:%M};{start + SLOT:%H:%M}\n"
            for (room, start), holder in held.items()
            if start > panel_now
        ]
        Path("list.csv").write_bytes(("apartment;room;date;start;end\n" + "".join(rows)).encode())
        command = [os.environ["PROGRAM"], "list.csv", folder, "--now", now.isoformat()]
        subprocess.run(command, check=True, stdout=subprocess.DEVNULL)

        for apartment in APARTMENTS:
            events = read_events(Path(folder, f"{apartment}.ics"))
            check(published[apartment], events, expected_bookings(held, apartment))
            published[apartment] = events

    events = [event for own in published.values() for event in own.values()]
    assert any(event["STATUS"] == "CANCELLED" for event in events)
    assert any(event["STATUS"] == "CONFIRMED" and event["SEQUENCE"] == "1" for event in events)


run_month("exact", datetime(2027, 3, 15, 5, 30), panel_lead=timedelta(0))
run_month("fast", datetime(2027, 3, 15, 5, 55), panel_lead=timedelta(minutes=5))
