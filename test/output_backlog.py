#!/usr/bin/env -S python3 -B
"""Checks that no packet is lost while lines wait for the reader, up to 64 MiB and beyond."""
import json
import os
import subprocess
import sys
import time

from helpers import (
    COMMAND, LARGEST, case, finish, frame, lines_in, record, run_tests, start_blocked,
)

# Writes a file of 40-byte frames, one for each packet from 0 up, at 2000 a second from the given
# time on. A packet that the station missed is 40 zeros.
PLAYER = """
import os, sys, time
began = float(sys.argv[2])
with open(sys.argv[1], "rb") as file:
    for number, data in enumerate(iter(lambda: file.read(40), b"")):
        time.sleep(max(began + number / 2000 - time.time(), 0))
        if any(data):
            os.write(1, data)
"""


def test_a_stalled_reader_costs_no_packet_in_an_outage():
    missed = [set(range(1000, 13_000)), set(range(10_050, 20_000, 100))]
    record("player", [PLAYER.encode()])
    for station in (1, 2):
        frames = (frame(station, n, b"%018d" % n) for n in range(20_000))
        heard = (bytes(40) if n in missed[station - 1] else each for n, each in enumerate(frames))
        record(f"station{station}", heard)

    # Station 1 times out in its outage, so it has to be back before station 2 passes packet 13,050.
    # That's only 25 ms later, and a lead keeps it so on a busy machine.
    play, began = f"exec {sys.executable} player", time.time() + 0.5
    receivers = [f"{play} station1 {began}", f"{play} station2 {began + 0.3}"]
    process = start_blocked("--recovered", "late", *receivers)
    time.sleep(began + 7.5 - time.time())
    packets, report = finish(process)
    lost = missed[0] & missed[1]
    assert packets == [(n, b"%018d" % n) for n in range(20_000) if n not in lost], len(packets)
    assert (report["packets"], report["recovered_packets"]) == (19_970, 0)


def test_the_pass_goes_on_while_64_mib_are_waiting():
    # A line has under 64 bytes besides its payload, so 512 of these are just under 64 MiB.
    record("one", (frame(1, number, bytes(65_500)) for number in range(512)))
    process = start_blocked("cat one")
    deadline = time.monotonic() + 30
    while not any(b"receiver ended" in line for line in lines_in("log")):  # It may end in mid-line.
        assert time.monotonic() < deadline
        time.sleep(0.05)
    packets, _ = finish(process)
    assert packets == [(number, bytes(65_500)) for number in range(512)]


def test_beyond_64_mib_the_pass_waits_and_times_nobody_out():
    # The rest comes once packet 0's write has begun, so that it all waits behind that.
    record("first", [frame(1, 0, LARGEST)])
    record("fast", (frame(1, number, LARGEST) for number in range(1, 602) if number != 600))
    record("slow", [frame(2, 0, LARGEST)])
    record("rest", [frame(2, 600, LARGEST), frame(2, 601, LARGEST)])
    fast = "cat first; until [ -e begun ]; do sleep 0.05; done; sleep 0.5; cat fast; touch all"
    process = start_blocked("--timeout", "2s", fast, "cat slow; touch begun; sleep 1.5; cat rest")
    time.sleep(4)
    assert not os.path.exists("all")
    packets, report = finish(process)
    assert packets == [(number, LARGEST) for number in range(602)]
    assert [station["timeouts"] for station in report["stations"]] == [0, 0]


@case(count=10)
@case(count=600)
def test_a_stalled_reader_that_goes_away_ends_the_pass(count):
    record("one", (frame(1, number, LARGEST) for number in range(count)))
    process = start_blocked("cat one; sleep 60")
    time.sleep(1)
    process.stdout.close()
    assert process.wait(30) == 3


def test_no_record_lands_inside_a_line_when_the_log_shares_the_pipe():
    # Every tenth packet is a gap, which is logged.
    record("one", (frame(1, n, bytes(100)) for n in range(50_000) if n % 10 != 5))
    streams = {"stdout": subprocess.PIPE, "stderr": subprocess.STDOUT}
    process = subprocess.Popen(COMMAND + ["cat one"], **streams)
    lines = [json.loads(line) for line in process.stdout]
    assert process.wait() == 0 and sum("payload" in line for line in lines) == 45_000


run_tests(globals())
