"""Makes frames, runs the built program, $PROGRAM, and finds a script's tests."""
import fcntl
import json
import os
import struct
import subprocess
import tempfile
import time
import zlib

COMMAND = [os.environ["PROGRAM"], "--report", "report.json"]
LARGEST = bytes(65513)  # The largest payload that a frame can hold.


def with_check(data):
    return data + struct.pack(">I", zlib.crc32(data))


def frame(station, number, payload=b"hi", index=0, count=1):
    fields = struct.pack(">5H", 22 + len(payload), station, number % 16384, index, count)
    return with_check(with_check(b"\x1a\xcf\xfc\x1d" + fields) + payload)


def record(name, frames):
    with open(name, "wb") as file:
        file.writelines(frames)


def start(*arguments, log_path="log"):
    with open(log_path, "wb") as log:
        return subprocess.Popen(COMMAND + list(arguments), stdout=subprocess.PIPE, stderr=log)


def start_blocked(*arguments, stream="stdout", room=0):
    """Starts a pass in which this stream's pipe has only `room` bytes free, until it's read."""
    reader, writer = os.pipe()
    size = fcntl.fcntl(writer, fcntl.F_SETPIPE_SZ, 1 << 20)  # The program enlarges a small one.
    os.write(writer, b" " * (size - room))
    with open("log", "wb") as log:
        streams = {"stdout": subprocess.PIPE, "stderr": log, stream: writer}
        process = subprocess.Popen(COMMAND + list(arguments), **streams)
    os.close(writer)
    setattr(process, stream, open(reader, "rb"))
    return process


def wait_for_file(process, name):
    while not os.path.exists(name):
        assert process.poll() is None
        time.sleep(0.05)
    os.remove(name)


def lines_in(path):
    with open(path, "rb") as file:
        return file.readlines()


def packets_in(lines):
    """Returns the packets as (sequence, payload)."""
    return [(line["sequence"], bytes.fromhex(line["payload"])) for line in map(json.loads, lines)]


def logged(field, lines=None, **wanted):
    """Returns this field of each record that has the wanted values, by default from the log."""
    records = map(json.loads, lines_in("log") if lines is None else lines)
    return [each[field] for each in records if wanted.items() <= each.items()]


def said(**wanted):
    """Returns the lines that the receivers printed as errors."""
    return logged("text", msg="receiver said", **wanted)


def saved_report():
    with open("report.json") as file:
        return json.load(file)


def finish(process, exit_code=0):
    """Returns the rest of the packets, and the report."""
    packets = packets_in(process.stdout)
    assert process.wait() == exit_code, process.returncode
    return packets, saved_report()


def case(*arguments, **keywords):
    """Has a test run with these arguments. It may have several cases."""
    def add_to(test):
        test.cases = [(arguments, keywords)] + getattr(test, "cases", [])
        return test

    return add_to


def run_tests(names):
    """Runs each case of each function named test_..., in a new folder. Call it last."""
    top = os.getcwd()
    for name, test in list(names.items()):  # Python may add to them, as it does for a warning.
        if name.startswith("test_"):
            for arguments, keywords in getattr(test, "cases", [((), {})]):
                print(name, arguments, keywords, flush=True)
                os.chdir(tempfile.mkdtemp(dir=top))
                test(*arguments, **keywords)
