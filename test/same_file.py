#!/usr/bin/env -S python3 -B
"""Runs the built program with its standard output sent to one of its other files."""
import os
import subprocess

from helpers import frame, record

record("one", [frame(1, 0), frame(1, 2), frame(1, 1)])


def run(*options, output):
    with open(output, "ab") as file:
        command = [os.environ["PROGRAM"], *options, "touch started; cat one"]
        return subprocess.run(command, stdout=file, stderr=subprocess.PIPE)


def test_a_report_that_is_the_output_is_refused():
    assert run("--report", "out", output="out").returncode == 2
    assert os.path.getsize("out") == 0 and not os.path.exists("started")


test_a_report_that_is_the_output_is_refused()
