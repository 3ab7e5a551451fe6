// Everything on a disk is a block: a value's bytes, followed by their CRC-32.
import bytes { Anywhere, Bytes }
import crc

pub type Block = List<u8>

const checksum_size = 4

pub fn seal<T: Bytes<Anywhere>>(value: T) -> Block {
  var block = bytes.encode(value)
  block.put_be32(crc.crc32(0, block))
  block
}

// Returns none if the block is torn or damaged.
pub fn unseal<T: Bytes<Anywhere>>(block: [u8]) -> T? {
  body_size = block.size - checksum_size
  checksum = try block.be32(body_size)
  body = block[..body_size]
  if crc.crc32(0, body) == checksum { bytes.try_decode<T>(body) } else { none }
}
