// Makes frames for tests, by the table in README.md.
import crc

pub fn encode(station: u16, counter: u16, index: u16, count: u16, payload: [u8]) -> List<u8> {
  var bytes: List<u8> = [0x1a, 0xcf, 0xfc, 0x1d]
  for field in [u16(22 + payload.size), station, counter, index, count] { bytes.put_be16(field) }
  bytes.put_be32(crc.crc32(0, bytes))
  bytes.extend(payload)
  bytes.put_be32(crc.crc32(0, bytes))
  bytes
}
