#!/usr/bin/env -S python3 -B
"""Signals passes whose output nobody reads. It takes a minute, so the gate doesn't run it.

    stet build -o tmp/reassemble && PROGRAM=$PWD/tmp/reassemble slow/stuck_output.py
"""
import itertools
import multiprocessing
import os
import signal
import sys
import tempfile
import time

sys.path.insert(0, os.path.join(os.path.dirname(os.path.abspath(__file__)), "../test"))
from helpers import finish, frame, record, saved_report, start_blocked, wait_for_file

LARGE = bytes(10000)


def test_the_report_is_saved_and_true(room, is_held, comes_back):
    """The pipe fills before or in a line. A held packet's write begins only after the signal."""
    record("one", [frame(1, 0, LARGE), frame(1, 2)])
    receivers = ["cat one; touch sent; sleep 200"] + ["sleep 200"] * is_held
    process = start_blocked("--timeout", "1h", *receivers, room=room)
    wait_for_file(process, "sent")
    time.sleep(1)
    process.send_signal(signal.SIGTERM)
    if comes_back:
        time.sleep(55)
        packets, report = finish(process, exit_code=-signal.SIGTERM)
        assert packets == [(0, LARGE), (2, b"hi")] and report["ending"] == "interrupted"
    else:
        exit_code = process.wait(70)
        report = saved_report()
        assert (exit_code, report["ending"]) == (3, "output_lost"), (exit_code, report["ending"])
    assert report["lost_packets"] == 1 and report["stations"][0]["frames"]["total"] == 2


def passes(case):
    with tempfile.TemporaryDirectory() as folder:
        os.chdir(folder)
        try:
            test_the_report_is_saved_and_true(*case)
        except AssertionError as error:
            print("failed:", case, error)
            return False
    return True


if __name__ == "__main__":
    cases = list(itertools.product([0, 8192], [False, True], [False, True]))
    with multiprocessing.Pool(len(cases)) as pool:
        sys.exit(0 if all(pool.map(passes, cases, chunksize=1)) else 1)
