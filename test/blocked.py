#!/usr/bin/env -S python3 -B
"""Runs the built program while nobody is reading what it writes, or it can't keep up."""
import os
import select
import signal
import sys
import threading
import time

from helpers import finish, frame, record, start, start_blocked, wait_for_file

LARGEST = bytes(65513)
FADE = (frame(2, 1, bytes(1000))[:-1] + b"?") * 200  # More corrupt frames than a pipe holds.


def test_a_slow_reader_times_nobody_out(stream, backlog):
    # Packet 0 or the log can't be written, while the station that has packet 1 is waited for.
    record("fast", [frame(1, 0), frame(1, 2)])
    record("slow", [frame(2, 0)])
    record("fade", [FADE])
    record("rest", [frame(2, 1, LARGEST), frame(2, 2)])
    receivers = ["cat fast; sleep 0.2; seq 5000 >&2", f"cat slow; sleep 0.4; {backlog}"]
    process = start_blocked("--timeout", "2s", *receivers, stream=stream)
    time.sleep(3)
    if stream == "stderr":
        threading.Thread(target=process.stderr.read).start()
    packets, report = finish(process)
    assert packets == [(0, b"hi"), (1, LARGEST), (2, b"hi")], (stream, backlog)
    assert report["stations"][1]["timeouts"] == 0


# Writes a file of 40-byte frames, one for each packet from 0 up, by the clock at 2000 a second. A
# packet that the station missed is 40 zeros.
PLAYER = """
import os, sys, time
began = time.monotonic()
with open(sys.argv[1], "rb") as file:
    for number, data in enumerate(iter(lambda: file.read(40), b"")):
        time.sleep(max(began + number / 2000 - time.monotonic(), 0))
        if any(data):
            os.write(1, data)
"""


def test_a_stalled_reader_costs_no_packet_in_an_outage():
    missed = [set(range(1000, 13_000)), set(range(10_050, 20_000, 100))]
    record("player", [PLAYER.encode()])
    for station in (1, 2):
        frames = (frame(station, n, b"%018d" % n) for n in range(20_000))
        heard = (bytes(40) if n in missed[station - 1] else each for n, each in enumerate(frames))
        record(f"station{station}", heard)
    receivers = [f"exec {sys.executable} player station{station}" for station in (1, 2)]
    process = start_blocked("--recovered", "late", *receivers)
    time.sleep(7.5)
    packets, report = finish(process)
    lost = missed[0] & missed[1]
    assert packets == [(n, b"%018d" % n) for n in range(20_000) if n not in lost], len(packets)
    assert (report["packets"], report["recovered_packets"]) == (19_970, 0)


def test_a_receiver_that_floods_its_pipes_still_times_out(flood):
    record("fast", [frame(1, 0)])
    process = start("--timeout", "1s", "cat fast", flood, log_path=os.devnull)
    assert select.select([process.stdout], [], [], 5)[0], flood
    process.send_signal(signal.SIGTERM)
    packets, report = finish(process, exit_code=-signal.SIGTERM)
    assert packets == [(0, b"hi")] and report["stations"][1]["timeouts"] == 1


def test_a_signal_waits_for_a_blocked_output(room):
    record("first", [frame(1, 0, LARGEST)])
    record("second", [frame(1, 1)])
    process = start_blocked("cat first; sleep 0.2; cat second; touch sent; sleep 60", room=room)
    wait_for_file(process, "sent")
    time.sleep(0.3)
    process.send_signal(signal.SIGTERM)
    time.sleep(6)  # This outlasts the 5 s that the runtime would allow by default.
    assert process.poll() is None
    packets, report = finish(process, exit_code=-signal.SIGTERM)
    assert packets == [(0, LARGEST), (1, b"hi")] and report["ending"] == "interrupted"


def slowly(lines, stall, pause):
    time.sleep(stall)
    for line in lines:
        time.sleep(pause)
        yield line


def test_a_slow_reader_costs_a_stopping_receiver_no_frames(early, stall=0, pause=0):
    frames = [frame(1, number, bytes(1000)) for number in range(2000)]
    record("early", frames[:early])
    record("last", frames[early:])
    idle = "while :; do sleep 0.1; done"
    process = start_blocked(f"trap 'cat last; exit' TERM; cat early; touch ready; {idle}")
    wait_for_file(process, "ready")
    time.sleep(0.2)
    process.send_signal(signal.SIGTERM)
    process.stdout = slowly(process.stdout, stall, pause)
    packets, _ = finish(process, exit_code=-signal.SIGTERM)
    assert packets == [(number, bytes(1000)) for number in range(2000)], len(packets)


test_a_stalled_reader_costs_no_packet_in_an_outage()
for stream in ["stdout", "stderr"]:
    test_a_slow_reader_times_nobody_out(stream, "cat fade rest")
    test_a_slow_reader_times_nobody_out(stream, "dd if=rest bs=1400")
    test_a_slow_reader_times_nobody_out(stream, "seq 50000 >&2; cat rest")
test_a_receiver_that_floods_its_pipes_still_times_out("cat /dev/zero")
test_a_receiver_that_floods_its_pipes_still_times_out("yes >&2")
test_a_signal_waits_for_a_blocked_output(room=65536)  # The pipe fills in the middle of a line.
test_a_signal_waits_for_a_blocked_output(room=0)
test_a_slow_reader_costs_a_stopping_receiver_no_frames(early=0, stall=3)
test_a_slow_reader_costs_a_stopping_receiver_no_frames(early=0, pause=0.002)
test_a_slow_reader_costs_a_stopping_receiver_no_frames(early=1, pause=0.002)  # It's mid-write.
