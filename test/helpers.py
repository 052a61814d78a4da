"""Makes frames, and runs the built program, $PROGRAM."""
import fcntl
import json
import os
import struct
import subprocess
import time
import zlib

COMMAND = [os.environ["PROGRAM"], "--report", "report.json"]


def with_check(data):
    return data + struct.pack(">I", zlib.crc32(data))


def frame(station, number, payload=b"hi", index=0, count=1):
    fields = struct.pack(">5H", 22 + len(payload), station, number % 16384, index, count)
    return with_check(with_check(b"\x1a\xcf\xfc\x1d" + fields) + payload)


def record(name, frames):
    with open(name, "wb") as file:
        file.writelines(frames)


def start(*arguments, log_path="log"):
    with open(log_path, "wb") as log:
        return subprocess.Popen(COMMAND + list(arguments), stdout=subprocess.PIPE, stderr=log)


def start_blocked(*arguments, stream="stdout", room=0):
    """Starts a pass in which this stream's pipe has only `room` bytes free, until it's read."""
    reader, writer = os.pipe()
    size = fcntl.fcntl(writer, fcntl.F_SETPIPE_SZ, 1 << 20)  # The program would enlarge a small one.
    os.write(writer, b" " * (size - room))
    with open("log", "wb") as log:
        streams = {"stdout": subprocess.PIPE, "stderr": log, stream: writer}
        process = subprocess.Popen(COMMAND + list(arguments), **streams)
    os.close(writer)
    setattr(process, stream, open(reader, "rb"))
    return process


def wait_for_file(process, name):
    while not os.path.exists(name):
        assert process.poll() is None
        time.sleep(0.05)
    os.remove(name)


def finish(process, exit_code=0):
    """Returns the rest of the packets as (sequence, payload), and the report."""
    lines = map(json.loads, process.stdout)
    packets = [(line["sequence"], bytes.fromhex(line["payload"])) for line in lines]
    assert process.wait() == exit_code, process.returncode
    with open("report.json") as file:
        return packets, json.load(file)
