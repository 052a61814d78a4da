#!/usr/bin/env -S python3 -B
"""Runs the built program with its standard output sent to one of its other files."""
import os
import subprocess

from helpers import case, frame, logged, record, run_tests

FRAMES = [frame(1, 0), frame(1, 2), frame(1, 1)]


def run(*options, output):
    with open(output, "ab") as file:
        command = [os.environ["PROGRAM"], *options, "touch started; cat one"]
        return subprocess.run(command, stdout=file, stderr=subprocess.PIPE)


def test_a_report_that_is_the_output_is_refused():
    record("one", FRAMES)
    assert run("--report", "out", output="out").returncode == 2
    assert os.path.getsize("out") == 0 and not os.path.exists("started")


def record_earlier_files():
    record("report.json", [b"an earlier report\n"])
    record("late", [b"an earlier packet\n"])


def files():
    stats = {name: os.lstat(name) for name in os.listdir()}
    return {name: (stat.st_ino, stat.st_size, stat.st_mtime_ns) for name, stat in stats.items()}


@case("--report")
@case("--recovered")
def test_by_any_name_it_is_refused_and_no_file_changes(option):
    record("one", FRAMES)
    record("out", [b"an earlier pass\n"])
    os.link("out", "hard")
    os.symlink("out", "soft")
    os.symlink(".", "here")
    names = ["out", "./out", os.path.abspath("out"), "hard", "soft", "here/out"]
    for _ in range(2):  # The other two files exist only the second time.
        for name in names + ["/dev/stdout", "/dev/fd/1"]:
            options = {"--report": "report.json", "--recovered": "late", option: name}
            before = files()
            result = run(*(word for pair in options.items() for word in pair), output="out")
            assert result.returncode == 2 and files() == before, (option, name, result)
            assert logged("level", result.stderr.splitlines()) == ["error"]
        record_earlier_files()


def test_a_file_of_its_own_gets_the_packets():
    record("one", FRAMES)
    record_earlier_files()
    assert run("--report", "report.json", "--recovered", "late", output="own").returncode == 0
    assert [len(open(name).readlines()) for name in ("own", "late")] == [2, 1]


def test_a_device_may_be_shared():
    record("one", FRAMES)
    result = run("--report", "report.json", "--recovered", os.devnull, output=os.devnull)
    assert result.returncode == 0, result


run_tests(globals())
