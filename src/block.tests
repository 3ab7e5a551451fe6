import ./entry { Entry, Magnitude, Tremor }

test "a sealed entry reads back the same" (entry: Entry) {
  expect unseal<Entry>(seal(entry)) == entry
}

test "a change to any one byte is noticed" (entry: Entry, flipped_bits: u8) {
  whole = seal(entry)
  for at in 0..whole.size {
    var block = copy whole
    block[at] ^= flipped_bits
    expect (unseal<Entry>(block) is none) == (flipped_bits != 0)
  }
}

test "a block that's cut short or zeroed is noticed" (entry: Entry) {
  whole = seal(entry)
  for size in 0..whole.size {
    expect unseal<Entry>(whole[..size]) is none
    expect unseal<Entry>(List.filled(size + 1, u8(0))) is none
  }
}

test "the largest entry fits in a block" {
  most = Int.max_value()
  magnitude = Magnitude.units(each(most, Int.min_value()))
  entry = Entry { index: most, term: most, tremor: Tremor { number: most, magnitude } }
  expect seal(entry).size == block_size and seal(entry.label()).size == block_size
}
