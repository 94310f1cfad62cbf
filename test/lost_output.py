#!/usr/bin/env python3
"""Checks that the built program says so, and exits with 3, when its output can't be written."""
import json
import os
import subprocess

DAY = {"opening": "12:00", "prep_percent": 0, "roles": {}, "sections": [], "staff": [], "tables": []}


def check(output, reason):
    message = f'tips: the output is incomplete: "standard output": {reason}\n'
    for options in [], ["--help"]:
        run = subprocess.run(
            [os.environ["PROGRAM"], *options],
            input=json.dumps(DAY), stdout=output, stderr=subprocess.PIPE, text=True, timeout=60,
        )
        assert (run.returncode, run.stderr) == (3, message), run


with open(os.devnull) as read_only:
    check(read_only, "the system reported an error")

if os.path.exists("/dev/full"):  # Not every system has this device.
    with open("/dev/full", "w") as full:
        check(full, "the disk is full")

reader, writer = os.pipe()
os.close(reader)
check(writer, "it's closed")
