// Makes frames for tests, and reads the lines of packets, as README.md describes them.
import codec
import crc
import json

pub fn encode(station: u16, counter: u16, index: u16, count: u16, payload: [u8]) -> List<u8> {
  var bytes: List<u8> = [0x1a, 0xcf, 0xfc, 0x1d]
  for field in [u16(22 + payload.size), station, counter, index, count] { bytes.put_be16(field) }
  bytes.put_be32(crc.crc32(0, bytes))
  bytes.extend(payload)
  bytes.put_be32(crc.crc32(0, bytes))
  bytes
}

pub fn sequence_in(line: Str) -> Int {
  json.parse(line).at("sequence").int() catch e { panic("bad line: {e}") }
}

pub fn payload_in(line: Str) -> Text {
  hex = json.parse(line).at("payload").text() catch e { panic("bad line: {e}") }
  (codec.from_hex(hex) else panic("bad hex: {hex}")).utf8_lossy()
}
