#!/usr/bin/env -S python3 -B
"""Signals a pass whose output nobody reads. It takes a minute, so the gate doesn't run it.

    stet build -o tmp/reassemble && PROGRAM=$PWD/tmp/reassemble slow/stuck_output.py
"""
import json
import os
import signal
import sys
import tempfile
import time

sys.path.insert(0, os.path.join(os.path.dirname(os.path.abspath(__file__)), "../test"))
from helpers import frame, record, start_blocked, wait_for_file


def test_a_stuck_reader_doesnt_cost_the_report():
    record("one", [frame(1, 0), frame(1, 2)])
    process = start_blocked("cat one; touch sent; sleep 200")
    wait_for_file(process, "sent")
    time.sleep(0.3)
    process.send_signal(signal.SIGTERM)
    exit_code = process.wait(70)
    with open("report.json") as file:
        report = json.load(file)
    assert (exit_code, report["ending"]) == (3, "output_lost"), (exit_code, report["ending"])
    assert report["lost_packets"] == 1 and report["stations"][0]["frames"]["total"] == 2


with tempfile.TemporaryDirectory() as folder:
    os.chdir(folder)
    test_a_stuck_reader_doesnt_cost_the_report()
