#!/usr/bin/env python3
"""A pretend ground station, which loses and damages some frames of a made-up downlink."""
import argparse
import random
import struct
import sys
import time
import zlib


def with_check(data):
    return data + struct.pack(">I", zlib.crc32(data))


def frame(station, counter, index, count, payload):
    fields = struct.pack(">5H", 22 + len(payload), station, counter, index, count)
    return with_check(with_check(b"\x1a\xcf\xfc\x1d" + fields) + payload)


def main():
    parser = argparse.ArgumentParser(description=__doc__)
    parser.add_argument("station", type=int)
    parser.add_argument("--delay", type=float, default=0, help="latency, in seconds")
    args = parser.parse_args()

    luck = random.Random(args.station)
    time.sleep(args.delay)
    for number in range(16374, 16394):
        for index, payload in enumerate([b"packet ", b"%d" % number]):
            data = bytearray(frame(args.station, number % 16384, index, 2, payload))
            roll = luck.random()
            if roll < 0.1:
                data[-1] ^= 1
            if roll < 0.8:
                sys.stdout.buffer.write(data)
        sys.stdout.buffer.flush()
        time.sleep(0.05)


if __name__ == "__main__":
    main()
