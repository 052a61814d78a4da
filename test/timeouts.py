#!/usr/bin/env -S python3 -B
"""Checks that a blocked output or log times no station out, and that a flood doesn't save one."""
import os
import select
import signal
import threading
import time

from helpers import LARGEST, case, finish, frame, record, run_tests, start, start_blocked

FADE = (frame(2, 1, bytes(1000))[:-1] + b"?") * 200  # More corrupt frames than a pipe holds.


@case("stdout", "cat fade rest")
@case("stdout", "dd if=rest bs=1400")
@case("stdout", "seq 50000 >&2; cat rest")
@case("stderr", "cat fade rest")
@case("stderr", "dd if=rest bs=1400")
@case("stderr", "seq 50000 >&2; cat rest")
def test_a_slow_reader_times_nobody_out(stream, backlog):
    # Packet 0 or the log can't be written, while the station that has packet 1 is waited for.
    record("fast", [frame(1, 0), frame(1, 2)])
    record("slow", [frame(2, 0)])
    record("fade", [FADE])
    record("rest", [frame(2, 1, LARGEST), frame(2, 2)])
    receivers = ["cat fast; sleep 0.2; seq 5000 >&2", f"cat slow; sleep 0.4; {backlog}"]
    process = start_blocked("--timeout", "2s", *receivers, stream=stream)
    time.sleep(3)
    if stream == "stderr":
        threading.Thread(target=process.stderr.read).start()
    packets, report = finish(process)
    assert packets == [(0, b"hi"), (1, LARGEST), (2, b"hi")], (stream, backlog)
    assert report["stations"][1]["timeouts"] == 0


@case("cat /dev/zero")
@case("yes >&2")
def test_a_receiver_that_floods_its_pipes_still_times_out(flood):
    record("fast", [frame(1, 0)])
    process = start("--timeout", "1s", "cat fast", flood, log_path=os.devnull)
    assert select.select([process.stdout], [], [], 5)[0], flood
    process.send_signal(signal.SIGTERM)
    packets, report = finish(process, exit_code=-signal.SIGTERM)
    assert packets == [(0, b"hi")] and report["stations"][1]["timeouts"] == 1


run_tests(globals())
