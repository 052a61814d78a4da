#!/usr/bin/env -S python3 -B
"""Runs the built program while nobody is reading what it writes."""
import signal
import time

from helpers import finish, frame, record, start_blocked, wait_for_file

LARGEST = bytes(65513)
FADE = (frame(2, 1, bytes(1000))[:-1] + b"?") * 200  # More corrupt frames than a pipe holds.


def test_a_blocked_output_times_nobody_out():
    # Packet 0 can't be written, while the station that has packet 1 is being waited for.
    record("fast", [frame(1, 0), frame(1, 2)])
    record("slow", [frame(2, 0)])
    record("rest", [FADE, frame(2, 1, LARGEST), frame(2, 2)])
    process = start_blocked("--timeout", "2s", "cat fast", "cat slow; sleep 0.4; cat rest")
    time.sleep(3)
    packets, report = finish(process)
    assert packets == [(0, b"hi"), (1, LARGEST), (2, b"hi")]
    assert report["stations"][1]["timeouts"] == 0


def test_a_signal_waits_for_a_blocked_output(room):
    record("first", [frame(1, 0, LARGEST)])
    record("second", [frame(1, 1)])
    process = start_blocked("cat first; sleep 0.2; cat second; touch sent; sleep 60", room=room)
    wait_for_file(process, "sent")
    time.sleep(0.3)
    process.send_signal(signal.SIGTERM)
    time.sleep(6)  # This outlasts the 5 s that the runtime would allow by default.
    assert process.poll() is None
    packets, report = finish(process, exit_code=-signal.SIGTERM)
    assert packets == [(0, LARGEST), (1, b"hi")] and report["ending"] == "interrupted"


test_a_blocked_output_times_nobody_out()
test_a_signal_waits_for_a_blocked_output(room=65536)  # The pipe fills in the middle of a line.
test_a_signal_waits_for_a_blocked_output(room=0)
