#!/bin/sh
# Runs the built program, $PROGRAM, with real receivers.
set -eu

# Station 7 sends packet 5, whose payload is "hi".
python3 - > frame.bin <<'END'
import struct, sys, zlib
def checked(data): return data + struct.pack(">I", zlib.crc32(data))
header = checked(b"\x1a\xcf\xfc\x1d" + struct.pack(">5H", 24, 7, 5, 0, 1))
sys.stdout.buffer.write(checked(header + b"hi"))
END

"$PROGRAM" --report report.json 'cat frame.bin' 'sleep 0.1; cat frame.bin' > out
echo '{"sequence":0,"counter":5,"payload":"6869"}' | diff - out
grep -q '"duplicate": 1' report.json
