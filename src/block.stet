// Everything on a disk is a block of one size: a length, a value's bytes, padding and a CRC-32.
import bytes { Anywhere, Bytes }
import crc

pub type Block = List<u8>

pub const block_size = 64
const body_size = block_size - 4

pub fn seal<T: Bytes<Anywhere>>(value: T) -> Block {
  claim result.size == block_size

  encoded = bytes.encode(value)
  if encoded.size >= body_size { panic("entries, labels and ballots all fit in a block") }

  var block: Block = [u8(encoded.size)]
  block.extend(encoded)
  block.grow_to(body_size, 0)
  block.put_be32(crc.crc32(0, block))
  block
}

pub spec fn has_sound_checksum(block: [u8]) -> Bool {
  block.size == block_size and big_endian(block[body_size..]) == crc.crc32_of(0, block[..body_size])
}

// Returns none if the block is torn or damaged.
pub fn unseal<T: Bytes<Anywhere>>(block: [u8]) -> T? {
  claim if result is not none { has_sound_checksum(block) }

  if block.size != block_size or block.be32(body_size) != crc.crc32(0, block[..body_size]) {
    return none
  }

  bytes.try_decode<T>(try block.slice(1, 1 + Int(block[0])))
}
