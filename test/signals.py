#!/usr/bin/env -S python3 -B
"""Signals the built program, whose output may be read promptly, slowly or not at all."""
import json
import os
import signal
import time

from helpers import (
    LARGEST, case, finish, frame, record, run_tests, start, start_blocked, wait_for_file,
)


def test_a_signal_stops_the_receivers_and_writes_what_was_held():
    record("fast", [frame(1, 0), frame(1, 2)])
    record("slow", [frame(2, 0)])
    stubborn = "trap '' TERM; echo $$ > pid; cat slow; exec sleep 60"
    process = start("--timeout", "1h", "cat fast; sleep 60", stubborn)
    assert json.loads(process.stdout.readline())["sequence"] == 0
    signaled = time.monotonic()
    process.send_signal(signal.SIGTERM)
    packets, report = finish(process, exit_code=-signal.SIGTERM)
    assert time.monotonic() - signaled >= 2, "the stubborn receiver didn't get its 2 s"
    assert packets == [(2, b"hi")]
    assert report["ending"] == "interrupted" and report["lost_packets"] == 1
    with open("pid") as file:
        assert not os.path.exists(f"/proc/{int(file.read())}")


def test_frames_that_a_receiver_flushes_as_it_stops_are_merged():
    record("early", [frame(1, 0)])
    record("last", [frame(1, 1)])
    process = start("trap 'cat last; exit' TERM; cat early; while :; do sleep 0.1; done")
    assert json.loads(process.stdout.readline())["sequence"] == 0
    time.sleep(0.3)
    process.send_signal(signal.SIGTERM)
    packets, _ = finish(process, exit_code=-signal.SIGTERM)
    assert packets == [(1, b"hi")]


@case(room=65536)  # The pipe fills in the middle of a line.
@case(room=0)
def test_a_signal_waits_for_a_blocked_output(room):
    record("first", [frame(1, 0, LARGEST)])
    record("second", [frame(1, 1)])
    process = start_blocked("cat first; sleep 0.2; cat second; touch sent; sleep 60", room=room)
    wait_for_file(process, "sent")
    time.sleep(0.3)
    process.send_signal(signal.SIGTERM)
    time.sleep(6)  # This outlasts the 5 s that the runtime would allow by default.
    assert process.poll() is None
    packets, report = finish(process, exit_code=-signal.SIGTERM)
    assert packets == [(0, LARGEST), (1, b"hi")] and report["ending"] == "interrupted"


def slowly(lines, stall, pause):
    time.sleep(stall)
    for line in lines:
        time.sleep(pause)
        yield line


@case(early=0, stall=3)
@case(early=0, pause=0.002)
@case(early=1, pause=0.002)  # It's mid-write.
def test_a_slow_reader_costs_a_stopping_receiver_no_frames(early, stall=0, pause=0):
    frames = [frame(1, number, bytes(1000)) for number in range(2000)]
    record("early", frames[:early])
    record("last", frames[early:])
    idle = "while :; do sleep 0.1; done"
    process = start_blocked(f"trap 'cat last; exit' TERM; cat early; touch ready; {idle}")
    wait_for_file(process, "ready")
    time.sleep(0.2)
    process.send_signal(signal.SIGTERM)
    process.stdout = slowly(process.stdout, stall, pause)
    packets, _ = finish(process, exit_code=-signal.SIGTERM)
    assert packets == [(number, bytes(1000)) for number in range(2000)], len(packets)


run_tests(globals())
