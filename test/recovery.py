#!/usr/bin/env -S python3 -B
"""Runs the built program with --recovered, on real files and pipes, and on a long pass."""
import os
import random
import resource
import signal
import subprocess

from helpers import (
    COMMAND, case, finish, frame, lines_in, logged, packets_in, record, run_tests, start,
    wait_for_file,
)


def gaps_in(report):
    return [(gap["sequence"], gap["packets"], gap["reason"]) for gap in report["gaps"]]


def test_a_link_to_the_report_is_refused():
    os.symlink("report.json", "link")
    packets, report = finish(start("--recovered", "link", "touch started"), exit_code=2)
    assert packets == [] and report["ending"] == "unfinished" and not os.path.exists("started")


def test_frames_that_a_receiver_flushes_as_it_stops_are_recovered():
    record("early", [frame(1, 0), frame(1, 2)])
    record("last", [frame(1, 1)])
    receiver = "trap 'cat last; exit' TERM; cat early; touch ready; while :; do sleep 0.1; done"
    process = start("--recovered", "late", receiver)
    wait_for_file(process, "ready")
    process.send_signal(signal.SIGTERM)
    packets, report = finish(process, exit_code=-signal.SIGTERM)
    assert packets == [(0, b"hi"), (2, b"hi")] and packets_in(lines_in("late")) == [(1, b"hi")]
    assert report["ending"] == "interrupted" and report["gaps"] == []


@case("/dev/full")
@case("pipe")
def test_a_file_that_takes_nothing(path):
    os.mkfifo("pipe")
    record("one", [frame(1, number) for number in [0, 4, 1, 2, 5]])
    process = start("--recovered", path, "until [ -e go ]; do sleep 0.05; done; rm go; cat one")
    if path == "pipe":
        open(path).close()
    record("go", [])
    packets, report = finish(process, exit_code=3)
    assert [sequence for sequence, _ in packets] == [0, 4, 5] and report["ending"] == "finished"
    assert report["recovered_packets"] == 0
    assert gaps_in(report) == [(1, 1, "incomplete"), (2, 2, "missing")]
    assert logged("msg", level="error") == ["can't write recovered packets"]


def test_a_line_that_only_partly_fits_is_cut_off():
    record("one", [frame(1, 0), frame(1, 4), frame(1, 1), frame(1, 2, bytes(5000)), frame(1, 3)])
    result = subprocess.run(
        COMMAND + ["--recovered", "late", "cat one"],
        capture_output=True,
        preexec_fn=lambda: resource.setrlimit(resource.RLIMIT_FSIZE, (4096, 4096)),
    )
    assert result.returncode == 3 and packets_in(lines_in("late")) == [(1, b"hi")]
    errors = logged("msg", result.stderr.splitlines(), level="error")
    assert errors == ["can't write recovered packets"]


def test_a_long_pass_whose_slow_station_is_always_too_late():
    # Each station loses a third of its frames, over six laps of the counter. The slow one has timed
    # out by the time that it sends, and brings the ten packets before the first too.
    count = 100_000
    luck = random.Random(1)
    parts = {n: [luck.randbytes(50) for _ in range(1 + n % 3)] for n in range(-10, count)}
    heard = [set(), set()]

    def frames(station, numbers):
        for number in numbers:
            for index, payload in enumerate(parts[number]):
                if number <= 0 or number == count - 1 or luck.random() > 1 / 3:
                    heard[station].add((number, index))
                    yield frame(station, number + 16000, payload, index, len(parts[number]))

    def whole(fragments):
        return [n for n in parts if all((n, i) in fragments for i in range(len(parts[n])))]

    record("fast", frames(0, range(count)))
    record("slow", frames(1, range(-10, count)))
    slow = "until [ -e go ]; do sleep 0.1; done; cat slow"
    process = start("--recovered", "late", "--timeout", "100ms", "cat fast", slow)
    in_time = whole(heard[0])
    record("printed", (process.stdout.readline() for _ in in_time))
    record("go", [])
    rest, report = finish(process)
    assert [sequence for sequence, _ in packets_in(lines_in("printed"))] == in_time and rest == []

    late = sorted(set(whole(heard[0] | heard[1])) - set(in_time))
    assert packets_in(lines_in("late")) == [(number, b"".join(parts[number])) for number in late]
    lost = [first + n for first, packets, _ in gaps_in(report) for n in range(packets)]
    assert lost == sorted(set(range(count)) - set(in_time) - set(late))
    assert (report["recovered_packets"], report["lost_packets"]) == (len(late), len(lost))
    used = sum((n, i) not in heard[0] for n in late for i in range(len(parts[n])))
    assert [station["recovered_fragments"] for station in report["stations"]] == [0, used]

    # This is README.md's way to join the two.
    subprocess.run("sort -t: -k2,2n printed late > archive", shell=True, check=True)
    assert [sequence for sequence, _ in packets_in(lines_in("archive"))] == sorted(in_time + late)


run_tests(globals())
