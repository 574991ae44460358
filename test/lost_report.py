#!/usr/bin/env python3
"""Checks that $PROGRAM saves the calendars even if it can't print its report."""
import os
import signal
import subprocess
from pathlib import Path


def publish(folder, stdout):
    """Returns the exit status, having checked that the booking was saved."""
    command = [os.environ["PROGRAM"], "list.csv", folder, "--now", "2027-01-03T06:00"]
    status = subprocess.run(command, stdout=stdout, stderr=subprocess.DEVNULL).returncode
    assert "STATUS:CONFIRMED" in Path(folder, "1101.ics").read_text(encoding="utf-8")
    return status


Path("list.csv").write_text("apartment;room;date;start;end\n1101;A;2027-01-04;07:00;10:00\n")

with open("/dev/full", "w") as full:
    assert publish("full", full) == 101

    Path("damaged").mkdir()
    Path("damaged", "1102.ics").write_text("not a calendar")
    assert publish("damaged", full) == 1

# A shell reports this signal as 141.
reader, writer = os.pipe()
os.close(reader)
assert publish("closed", writer) == -signal.SIGPIPE
