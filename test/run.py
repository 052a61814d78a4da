#!/usr/bin/env -S python3 -B
"""Runs the built program with real receivers and pipes, and on a long pass."""
import os
import random
import subprocess

from helpers import COMMAND, finish, frame, record, run_tests, said, start


def test_copies_and_a_missing_receiver():
    record("one", [frame(7, 5)])
    packets, report = finish(start("cat one", "sleep 0.1; cat one", "./missing"), exit_code=1)
    assert packets == [(0, b"hi")]
    assert sum(station["frames"]["duplicate"] for station in report["stations"]) == 1
    assert report["stations"][2]["exit"] == "exit code 127"
    assert said()


def test_receivers_get_no_standard_input():
    command = COMMAND + ['test -z "$(cat)"']
    assert subprocess.run(command, input=b"not for them\n", capture_output=True).returncode == 0


def test_each_line_of_a_receivers_errors_is_logged():
    finish(start("printf 'one\\ntwo\\n' >&2"))
    assert said() == ["one", "two"]


def test_an_error_line_that_comes_in_pieces_is_logged_whole():
    finish(start("exec >&2; printf 'tilt 12\\302'; sleep 0.2; printf '\\260 ok\\nno newline'"))
    assert said() == ["tilt 12\u00b0 ok", "no newline"]


def test_an_endless_error_line_is_skipped():
    finish(start("exec >&2; head -c 3000000 /dev/zero; echo; echo next; head -c 3000000 /dev/zero"))
    skipped = "(a line that's too long to log)"
    assert said() == [skipped, "next", skipped], said()


def test_a_killed_receiver_has_failed():
    record("one", [frame(7, 5)])
    packets, report = finish(start("cat one; kill -KILL $$"), exit_code=1)
    assert packets == [(0, b"hi")]
    assert report["stations"][0]["exit"] == "killed by signal 9"


def test_a_closed_output_stops_all_of_a_receivers_processes_gently():
    record("one", [frame(1, 0)])
    helper = "(trap 'touch stopped; exit' TERM; cat one; for i in $(seq 100); do sleep 0.1; done)"
    process = start(f"trap wait TERM; while [ ! -e closed ]; do sleep 0.1; done; {helper} & wait")
    process.stdout.close()
    record("closed", [])
    assert process.wait() == 3 and os.path.exists("stopped")


def test_a_very_slow_station_that_rose_late_repeats_nothing():
    def frames(station, first, end):
        return (frame(station, number, b"%d" % number) for number in range(first, end))

    record("early", frames(1, 0, 12_100))
    record("rest", frames(1, 12_100, 40_000))
    record("slow", frames(2, 100, 40_000))
    fast = "cat early; sleep 0.5; touch ahead; until [ -e done ]; do sleep 0.1; done; cat rest"
    slow = "until [ -e ahead ]; do sleep 0.1; done; cat slow; touch done"
    packets, _ = finish(start("--timeout", "1h", fast, slow))
    assert packets == [(number, b"%d" % number) for number in range(40_000)], len(packets)


def test_a_frame_inside_a_damaged_one_is_not_written():
    outer = frame(1, 0, frame(9, 5000, b"inner"))
    record("one", [outer[:-1] + bytes([outer[-1] ^ 1])] + [frame(1, n) for n in range(1, 200)])
    packets, report = finish(start("cat one"))
    assert packets == [(sequence, b"hi") for sequence in range(199)], packets
    assert (report["stations"][0]["station"], report["stations"][0]["frames"]["corrupt"]) == (1, 1)


def test_a_long_pass():
    # Each station loses or damages a fifth of its frames, over twelve laps of the counter. One
    # starts so late that the others have finished.
    count = 200_000
    luck = random.Random(1)
    parts = [[luck.randbytes(50) for _ in range(1 + number % 3)] for number in range(count)]
    heard = set()
    damaged = [0, 0, 0]

    def frames(station):
        for number, payloads in enumerate(parts):
            for index, payload in enumerate(payloads):
                data = frame(station, number + 16000, payload, index, len(payloads))
                roll = 1 if number in (0, count - 1) else luck.random()
                if roll < 0.01:
                    damaged[station] += 1
                    yield data[:-1] + bytes([data[-1] ^ 1])
                elif roll > 0.2:
                    heard.add((number, index))
                    yield data

    for station in range(3):
        record(f"station{station}", frames(station))
    receivers = ["cat station0", "cat station1", "sleep 3; cat station2"]
    packets, report = finish(start("--timeout", "1h", *receivers))

    whole = {n for n in range(count) if all((n, i) in heard for i in range(len(parts[n])))}
    assert packets == [(number, b"".join(parts[number])) for number in sorted(whole)]
    lost = [gap["sequence"] + n for gap in report["gaps"] for n in range(gap["packets"])]
    assert lost == sorted(set(range(count)) - whole)
    assert [station["frames"]["corrupt"] for station in report["stations"]] == damaged


run_tests(globals())
