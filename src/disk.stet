// A simulated disk. A write that returns is durable, so writes land in the order they're made.
import ./block { Block, block_size }
import ./entry { Entry, Label, Tremor }

// The disk's separate regions. Each is a row of slots, with one block in each.
pub type Area = record | label | ballot

pub type Percent = Int where 0 <= it <= 100

// The power will fail during the next change to this area, when this much of it has landed.
pub data Tear { area: Area, landed: Percent }

pub data PowerCut { tear: Tear }

pub type Disk {
  pub readonly records: List<Block> = [],
  pub readonly labels: List<Block> = [],
  pub readonly ballots: List<Block> = [],
  pub readonly is_discarding: Bool = false,   // The log's mark for a discard that's under way.
  pub readonly is_replacement: Bool = false,  // It took another's place, and isn't refilled yet.
  pub tears: Map<Area, Percent> = Map(),      // Those that are waiting for their writes.
}

pub fn Disk.new() -> Disk { Disk {} }

pub fn Disk.replacement() -> Disk { Disk { is_replacement: true } }

pub fn Disk.set_tear(edit self, tear: Tear) { @tears[tear.area] = tear.landed }

pub fn Disk.blocks(self, area: Area) -> [Block] { @slots(area) }

fn Disk.slots(self, area: Area) -> edit List<Block> {
  match area {
    :record => @records
    :label => @labels
    :ballot => @ballots
  }
}

// How many slots have been written in full. A torn write of a new slot leaves it short, as it would
// a file. Nothing makes a slot shorter afterward.
pub fn Disk.finished(self, area: Area) -> Size {
  claim every slot, block in @blocks(area) { block.size < block_size or slot < result }
  claim @blocks(area).size - 1 <= result <= @blocks(area).size
  claim if @blocks(area).last() is some(last) and result == @blocks(area).size {
    last.size >= block_size
  }

  blocks = @blocks(area)
  if blocks.last() is some(last) and last.size < block_size { blocks.size - 1 } else { blocks.size }
}

// Replaces a slot's block, or adds a slot at the end. Of a torn write, only the start lands.
pub fn Disk.write(edit self, area: Area, slot: Size, take block: Block) {
  require slot <= @blocks(area).size

  torn = @take_tear(area)
  edit slots = @slots(area)
  if torn is some(tear) {
    block.truncate(block.size * tear.landed / 100)
    if slots.get(slot) is some(before) { block = overlaid(before, block) }
  }

  if slot < slots.size { slots[slot] = block } else if not block.is_empty() { slots.push(block) }
  if torn is some(tear) { fail PowerCut { tear } }
}

fn overlaid(under: [u8], over: [u8]) -> Block { over + under[min(over.size, under.size)..] }

// Keeps the first `size` slots. As with a file's length, that happens completely or not at all.
pub fn Disk.truncate(edit self, area: Area, size: Size) {
  torn = @take_tear(area)
  if (torn?.landed else 100) == 100 { @slots(area).truncate(size) }
  if torn is some(tear) { fail PowerCut { tear } }
}

// The mark is one bit, outside the areas, so it can't be torn.
pub fn Disk.set_discarding(edit self, is_discarding: Bool) { @is_discarding = is_discarding }

// So is this one.
pub fn Disk.mark_refilled(edit self) { @is_replacement = false }

fn Disk.take_tear(edit self, area: Area) -> Tear? {
  Tear { area, landed: try @tears.swap_remove(area) }
}

// The ways in which aging storage spoils a block that was saved whole.
pub type Damage =
  | flipped_bit(Size)  // This many bits in, counting around the block.
  | zeroed
  // It holds a block that was meant for the next slot, checksum and all, or zeros if there's none.
  | misdirected

// Returns false if there's no such slot.
pub fn Disk.damage(edit self, area: Area, slot: Int, damage: Damage) -> Bool {
  if not (0 <= slot < @blocks(area).size) { return false }

  stray = @stray_for(area, slot)
  edit spoiled = @slots(area)[slot]
  size = spoiled.size
  match damage {
    :flipped_bit(bit) => if size > 0 { spoiled[bit / 8 % size] ^= u8(1) << (bit % 8) }
    :zeroed => spoiled = List.filled(size, u8(0))
    :misdirected => spoiled = (stray else List.filled(size, u8(0))).first_items(size)
  }

  true
}

// The next slot's own block. One that had strayed there isn't passed on, or it could find its way
// back to its slot. That would undo later writes and leave no trace, which no checksum could catch.
fn Disk.stray_for(self, area: Area, slot: Size) -> Block? {
  next = (slot + 1) % @blocks(area).size
  found = @blocks(area)[next]
  index = match area {
    :record => block.unseal<Entry>(found)?.index
    :label => block.unseal<Label>(found)?.index
    :ballot => none
  }

  if next != slot and index == next + 1 { found } else { none }
}

test "a tear waits for a write to its area, and leaves part of the block" {
  var disk = Disk.new()
  disk.set_tear(Tear { area: :label, landed: 50 })
  disk.write(:record, 0, [1, 2, 3, 4])
  expect disk.write(:label, 0, [5, 6, 7, 8]) fails PowerCut {
    tear: Tear { area: :label, landed: 50 },
  }

  expect disk == Disk { records: [[1, 2, 3, 4]], labels: [[5, 6]] }
}

test "a torn overwrite keeps the rest of the old block" {
  var disk = Disk { labels: [[1, 2, 3, 4]] }
  disk.set_tear(Tear { area: :label, landed: 50 })
  expect disk.write(:label, 0, [5, 6, 7, 8]) fails PowerCut { .. }
  expect disk.labels == [[5, 6, 3, 4]]
}

test "each kind of damage changes only its own slot" {
  fourth = block.seal(Entry { index: 4, term: 1, tremor: Tremor { number: 4, magnitude: 2.5 } })
  var disk = Disk { records: [[1, 1], [2, 2], List.filled(block_size, u8(3)), fourth] }
  expect disk.damage(:record, 0, :flipped_bit(9))
  expect disk.damage(:record, 1, :zeroed)
  expect disk.damage(:record, 2, :misdirected)
  expect not disk.damage(:record, 4, :zeroed)
  expect disk == Disk { records: [[1, 3], [0, 0], fourth, fourth] }
}

test "a misdirected write leaves the next slot's own block, and otherwise zeros" {
  first = block.seal(Label { index: 1, term: 1, checksum: 0 })
  second = block.seal(Label { index: 2, term: 1, checksum: 0 })
  zeros = List.filled(block_size, u8(0))
  var disk = Disk { labels: [first, second] }
  expect disk.damage(:label, 1, :misdirected) and disk.labels == [first, first]
  expect disk.damage(:label, 0, :misdirected) and disk.labels == [zeros, first]
  disk = Disk { labels: [first] }
  expect disk.damage(:label, 0, :misdirected) and disk.labels == [zeros]
}
