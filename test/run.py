#!/usr/bin/env python3
"""Runs the built program, $PROGRAM, with real receivers, pipes and signals, and on a long pass."""
import json
import os
import random
import signal
import struct
import subprocess
import time
import zlib

COMMAND = [os.environ["PROGRAM"], "--report", "report.json"]


def with_check(data):
    return data + struct.pack(">I", zlib.crc32(data))


def frame(station, number, payload=b"hi", index=0, count=1):
    fields = struct.pack(">5H", 22 + len(payload), station, number % 16384, index, count)
    return with_check(with_check(b"\x1a\xcf\xfc\x1d" + fields) + payload)


def record(name, frames):
    with open(name, "wb") as file:
        file.writelines(frames)


def start(*arguments):
    with open("log", "wb") as log:
        return subprocess.Popen(COMMAND + list(arguments), stdout=subprocess.PIPE, stderr=log)


def finish(process, exit_code=0):
    """Returns the rest of the packets as (sequence, payload), and the report."""
    lines = map(json.loads, process.stdout)
    packets = [(line["sequence"], bytes.fromhex(line["payload"])) for line in lines]
    assert process.wait() == exit_code, process.returncode
    with open("report.json") as file:
        return packets, json.load(file)


def test_copies_and_a_missing_receiver():
    record("one", [frame(7, 5)])
    packets, report = finish(start("cat one", "sleep 0.1; cat one", "./missing"), exit_code=1)
    assert packets == [(0, b"hi")]
    assert sum(station["frames"]["duplicate"] for station in report["stations"]) == 1
    assert report["stations"][2]["exit"] == "exit code 127"
    with open("log") as log:
        assert any(json.loads(line)["msg"] == "receiver said" for line in log)


def test_each_line_of_a_receivers_errors_is_logged():
    finish(start("printf 'one\\ntwo\\n' >&2"))
    with open("log") as log:
        assert [each["text"] for each in map(json.loads, log) if "text" in each] == ["one", "two"]


def test_a_killed_receiver_has_failed():
    record("one", [frame(7, 5)])
    packets, report = finish(start("cat one; kill -KILL $$"), exit_code=1)
    assert packets == [(0, b"hi")]
    assert report["stations"][0]["exit"] == "killed by signal 9"


def test_a_signal_stops_the_receivers_and_writes_what_was_held():
    record("fast", [frame(1, 0), frame(1, 2)])
    record("slow", [frame(2, 0)])
    stubborn = "trap '' TERM; echo $$ > pid; cat slow; exec sleep 60"
    process = start("--timeout", "1h", "cat fast; sleep 60", stubborn)
    assert json.loads(process.stdout.readline())["sequence"] == 0
    signaled = time.monotonic()
    process.send_signal(signal.SIGTERM)
    packets, report = finish(process, exit_code=-signal.SIGTERM)
    assert time.monotonic() - signaled >= 2, "the stubborn receiver didn't get its 2 s"
    assert packets == [(2, b"hi")]
    assert report["ending"] == "interrupted" and report["lost_packets"] == 1
    with open("pid") as file:
        assert not os.path.exists(f"/proc/{int(file.read())}")


def test_frames_that_a_receiver_flushes_as_it_stops_are_merged():
    record("early", [frame(1, 0)])
    record("last", [frame(1, 1)])
    process = start("trap 'cat last; exit' TERM; cat early; while :; do sleep 0.1; done")
    assert json.loads(process.stdout.readline())["sequence"] == 0
    time.sleep(0.3)
    process.send_signal(signal.SIGTERM)
    packets, _ = finish(process, exit_code=-signal.SIGTERM)
    assert packets == [(1, b"hi")]


def test_a_closed_output_stops_all_of_a_receivers_processes_gently():
    record("one", [frame(1, 0)])
    helper = "(trap 'touch stopped; exit' TERM; cat one; for i in $(seq 100); do sleep 0.1; done)"
    process = start(f"trap wait TERM; while [ ! -e closed ]; do sleep 0.1; done; {helper} & wait")
    process.stdout.close()
    record("closed", [])
    assert process.wait() == 3 and os.path.exists("stopped")


def test_a_blocked_output_times_nobody_out():
    # Packet 0 fills the output pipe, while the station that has packet 1 is being waited for.
    largest = bytes(65513)
    record("fast", [frame(1, 0, largest), frame(1, 2)])
    record("slow", [frame(2, 0, largest)])
    record("rest", [frame(2, 1, largest), frame(2, 2)])
    process = start("--timeout", "2s", "cat fast", "sleep 0.2; cat slow; sleep 0.2; cat rest")
    time.sleep(3)
    packets, report = finish(process)
    assert packets == [(0, largest), (1, largest), (2, b"hi")]
    assert report["stations"][1]["timeouts"] == 0


def test_a_signal_waits_for_a_blocked_output(size):
    first = bytes(size)
    record("first", [frame(1, 0, first)])
    record("second", [frame(1, 1)])
    process = start(f"cat first; sleep 0.2; cat second; touch sent-{size}; sleep 60")
    while not os.path.exists(f"sent-{size}"):
        assert process.poll() is None
        time.sleep(0.1)
    time.sleep(0.3)
    process.send_signal(signal.SIGTERM)
    time.sleep(6)  # This outlasts the 5 s that the runtime would allow by default.
    packets, report = finish(process, exit_code=-signal.SIGTERM)
    assert packets == [(0, first), (1, b"hi")] and report["ending"] == "interrupted"


def test_a_long_pass():
    # Each station loses or damages a fifth of its frames, over twelve laps of the counter. One
    # starts so late that the others have finished.
    count = 200_000
    luck = random.Random(1)
    parts = [[luck.randbytes(50) for _ in range(1 + number % 3)] for number in range(count)]
    heard = set()
    damaged = [0, 0, 0]

    def frames(station):
        for number, payloads in enumerate(parts):
            for index, payload in enumerate(payloads):
                data = frame(station, number + 16000, payload, index, len(payloads))
                roll = 1 if number in (0, count - 1) else luck.random()
                if roll < 0.01:
                    damaged[station] += 1
                    yield data[:-1] + bytes([data[-1] ^ 1])
                elif roll > 0.2:
                    heard.add((number, index))
                    yield data

    for station in range(3):
        record(f"station{station}", frames(station))
    receivers = ["cat station0", "cat station1", "sleep 3; cat station2"]
    packets, report = finish(start("--timeout", "1h", *receivers))

    whole = {n for n in range(count) if all((n, i) in heard for i in range(len(parts[n])))}
    assert packets == [(number, b"".join(parts[number])) for number in sorted(whole)]
    lost = [gap["sequence"] + n for gap in report["gaps"] for n in range(gap["packets"])]
    assert lost == sorted(set(range(count)) - whole)
    assert [station["frames"]["corrupt"] for station in report["stations"]] == damaged


test_copies_and_a_missing_receiver()
test_each_line_of_a_receivers_errors_is_logged()
test_a_killed_receiver_has_failed()
test_a_signal_stops_the_receivers_and_writes_what_was_held()
test_frames_that_a_receiver_flushes_as_it_stops_are_merged()
test_a_closed_output_stops_all_of_a_receivers_processes_gently()
test_a_blocked_output_times_nobody_out()
test_a_signal_waits_for_a_blocked_output(65513)  # The pipe fills in the middle of the first line.
test_a_signal_waits_for_a_blocked_output(32748)  # The first line fills its 64 KiB exactly.
test_a_long_pass()
