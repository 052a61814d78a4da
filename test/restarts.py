#!/usr/bin/env -S python3 -B
"""Runs the built program with real receivers that fail and are started again."""
import os
import signal
import threading
import time

from helpers import (
    case, finish, frame, record, run_tests, said, start, start_blocked, wait_for_file,
)


def receiver(name, *runs):
    """Returns a command whose nth start does the nth run. Each start adds its time to a file."""
    record(name, [])
    cases = "".join(f"{number}) {run};; " for number, run in enumerate(runs, 1))
    return f"date +%s.%N >> {name}; case $(wc -l < {name}) in {cases}esac"


def starts(name):
    with open(name) as file:
        return [float(line) for line in file]


def restarts_and_exits(report):
    return [(station["restarts"], station["exit"]) for station in report["stations"]]


def test_a_receiver_that_is_killed_in_mid_frame():
    record("a", [frame(1, 0, b"a")])
    record("b", [frame(1, 1, b"b"), frame(1, 9, b"x" * 40)[:31]])
    record("c", [frame(1, 2, b"c")])
    command = receiver("one", "cat a; exit 7", "cat b; kill -KILL $$", "cat c; exit 7", "exit 0")
    packets, report = finish(start("--restarts", "2", command), exit_code=1)
    assert packets == [(0, b"a"), (1, b"b"), (2, b"c")]
    assert (report["ending"], report["packets"], report["gaps"]) == ("finished", 3, [])
    assert restarts_and_exits(report) == [(2, "exit code 7")]
    frames = report["stations"][0]["frames"]
    assert [frames[kind] for kind in ("total", "first", "corrupt")] == [4, 3, 1]
    first, second, third = starts("one")
    assert second - first >= 1 and third - second >= 1


def test_a_pipeline_fails_only_if_its_last_command_does():
    record("a", [frame(1, 0, b"a")])
    packets, report = finish(start("--restarts", "1", "(cat a; exit 7) | cat"))
    assert packets == [(0, b"a")] and restarts_and_exits(report) == [(0, "exit code 0")]


def test_nothing_is_left_of_a_run_when_the_next_begins_or_the_pass_ends():
    linger = "setsid sleep 60 & echo $! > pid"
    command = receiver("one", f"{linger}; exit 7", f"kill -0 $(cat pid) && exit 8; {linger}")
    _, report = finish(start("--restarts", "1", command))
    assert restarts_and_exits(report) == [(1, "exit code 0")]
    with open("pid") as file:
        assert not os.path.exists(f"/proc/{int(file.read())}")


def test_no_error_line_spans_two_runs():
    short = receiver("one", "printf half >&2; exit 7", "echo next >&2")
    endless = receiver("two", "head -c 3000000 /dev/zero >&2; exit 7", "echo next >&2")
    finish(start("--restarts", "1", short, endless))
    texts = [said(receiver=number) for number in (1, 2)]
    assert texts == [["half", "next"], ["(a line that's too long to log)", "next"]], texts


def test_a_flood_from_another_receiver_holds_up_no_restart():
    command = receiver("one", "exit 7", "touch again")
    process = start("--restarts", "1", command, "timeout 30 cat /dev/zero")
    wait_for_file(process, "again")
    process.send_signal(signal.SIGTERM)
    _, report = finish(process, exit_code=-signal.SIGTERM)
    assert restarts_and_exits(report)[1] == (0, "stopped")


def test_a_signal_while_the_log_is_blocked_calls_off_a_restart_that_fell_due():
    record("a", [frame(1, 0)])
    command = receiver("one", "cat a; touch failed; exit 7", "exit 0")
    process = start_blocked("--restarts", "1", command, stream="stderr")
    wait_for_file(process, "failed")
    time.sleep(1.5)
    process.send_signal(signal.SIGTERM)
    time.sleep(0.2)
    threading.Thread(target=process.stderr.read).start()
    packets, report = finish(process, exit_code=-signal.SIGTERM)
    assert packets == [(0, b"hi")] and report["ending"] == "interrupted"
    assert len(starts("one")) == 1 and report["stations"][0]["restarts"] == 0, report


@case(run_length=2000, repeated=1000)
# These stations get laps apart, so README.md's "Limits" has them resume within 16 packets.
@case(run_length=30_000, repeated=10)
def test_a_long_pass_in_which_each_station_fails_twice(run_length, repeated):
    # Each run begins by repeating the last one's end. Each station misses a third of the packets.
    def command(station):
        runs = []
        for run in range(3):
            numbers = range(max(run * run_length - repeated, 0), (run + 1) * run_length)
            heard = (n for n in numbers if n % 3 != station)
            record(f"run{station}-{run}", (frame(station, n, b"%d" % n) for n in heard))
            runs.append(f"cat run{station}-{run}; exit {7 if run < 2 else 0}")
        return receiver(f"station{station}", *runs)

    packets, report = finish(start("--timeout", "1h", "--restarts", "5", command(0), command(1)))
    assert packets == [(number, b"%d" % number) for number in range(3 * run_length)], len(packets)
    assert restarts_and_exits(report) == [(2, "exit code 0")] * 2


@case(10_000, 10_050)
@case(100_000, 120_000)
def test_a_run_that_replays_the_recording(first_length, second_length):
    record("short", (frame(1, n, b"%d" % n) for n in range(first_length)))
    record("long", (frame(1, n, b"%d" % n) for n in range(second_length)))
    command = receiver("one", "cat short; exit 7", "cat long")
    packets, report = finish(start("--restarts", "1", command))
    assert packets == [(number, b"%d" % number) for number in range(second_length)], len(packets)
    assert report["gaps"] == []


run_tests(globals())
