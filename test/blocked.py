#!/usr/bin/env -S python3 -B
"""Runs the built program while nobody is reading what it writes, or it can't keep up."""
import os
import select
import signal
import threading
import time

from helpers import (
    LARGEST, case, finish, frame, record, run_tests, start, start_blocked, wait_for_file,
)

FADE = (frame(2, 1, bytes(1000))[:-1] + b"?") * 200  # More corrupt frames than a pipe holds.


@case("stdout", "cat fade rest")
@case("stdout", "dd if=rest bs=1400")
@case("stdout", "seq 50000 >&2; cat rest")
@case("stderr", "cat fade rest")
@case("stderr", "dd if=rest bs=1400")
@case("stderr", "seq 50000 >&2; cat rest")
def test_a_slow_reader_times_nobody_out(stream, backlog):
    # Packet 0 or the log can't be written, while the station that has packet 1 is waited for.
    record("fast", [frame(1, 0), frame(1, 2)])
    record("slow", [frame(2, 0)])
    record("fade", [FADE])
    record("rest", [frame(2, 1, LARGEST), frame(2, 2)])
    receivers = ["cat fast; sleep 0.2; seq 5000 >&2", f"cat slow; sleep 0.4; {backlog}"]
    process = start_blocked("--timeout", "2s", *receivers, stream=stream)
    time.sleep(3)
    if stream == "stderr":
        threading.Thread(target=process.stderr.read).start()
    packets, report = finish(process)
    assert packets == [(0, b"hi"), (1, LARGEST), (2, b"hi")], (stream, backlog)
    assert report["stations"][1]["timeouts"] == 0


@case("cat /dev/zero")
@case("yes >&2")
def test_a_receiver_that_floods_its_pipes_still_times_out(flood):
    record("fast", [frame(1, 0)])
    process = start("--timeout", "1s", "cat fast", flood, log_path=os.devnull)
    assert select.select([process.stdout], [], [], 5)[0], flood
    process.send_signal(signal.SIGTERM)
    packets, report = finish(process, exit_code=-signal.SIGTERM)
    assert packets == [(0, b"hi")] and report["stations"][1]["timeouts"] == 1


@case(room=65536)  # The pipe fills in the middle of a line.
@case(room=0)
def test_a_signal_waits_for_a_blocked_output(room):
    record("first", [frame(1, 0, LARGEST)])
    record("second", [frame(1, 1)])
    process = start_blocked("cat first; sleep 0.2; cat second; touch sent; sleep 60", room=room)
    wait_for_file(process, "sent")
    time.sleep(0.3)
    process.send_signal(signal.SIGTERM)
    time.sleep(6)  # This outlasts the 5 s that the runtime would allow by default.
    assert process.poll() is None
    packets, report = finish(process, exit_code=-signal.SIGTERM)
    assert packets == [(0, LARGEST), (1, b"hi")] and report["ending"] == "interrupted"


def slowly(lines, stall, pause):
    time.sleep(stall)
    for line in lines:
        time.sleep(pause)
        yield line


@case(early=0, stall=3)
@case(early=0, pause=0.002)
@case(early=1, pause=0.002)  # It's mid-write.
def test_a_slow_reader_costs_a_stopping_receiver_no_frames(early, stall=0, pause=0):
    frames = [frame(1, number, bytes(1000)) for number in range(2000)]
    record("early", frames[:early])
    record("last", frames[early:])
    idle = "while :; do sleep 0.1; done"
    process = start_blocked(f"trap 'cat last; exit' TERM; cat early; touch ready; {idle}")
    wait_for_file(process, "ready")
    time.sleep(0.2)
    process.send_signal(signal.SIGTERM)
    process.stdout = slowly(process.stdout, stall, pause)
    packets, _ = finish(process, exit_code=-signal.SIGTERM)
    assert packets == [(number, bytes(1000)) for number in range(2000)], len(packets)


run_tests(globals())
