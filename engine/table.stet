// A hash table whose entries and slots are in a list of words that it shares with other tables.
// Memory can then pass from one table to another, with nothing allocated or freed.

// At least half of the slots are unused, so that most searches read only one.
pub const slots_per_entry = 2

const unused: u32 = 0

// Each entry is `width` words long, and they're in the order in which they were added. Entry 0 is
// all zeros, and is never found.
pub type Table<width> {
  pub count: Size = 1,
  pub readonly capacity: Size = 0,
  // Where the entries and the slots are among the words.
  pub readonly start: Size = 0,
  first_slot: Size = 0,
  // A slot has an entry's number in these bits. Its other bits are from the entry's hash, so that
  // a search seldom reads a wrong entry.
  mask: u32 = 0,
}

pub fn Table.new() -> Table<width> { Table {} }

// Returns the position of an entry's first word.
pub inline fn Table.start_of(self, entry: Int) -> Int { @start + width * entry }

// Returns the number of the entry that matches. If there's none, it adds one and returns `count` as
// it was, and the caller then has to write that entry.
pub inline fn Table.find_or_add(
  edit self,
  edit words: [u32],
  hash: u32,
  matches: fn([u32]) -> Bool,
) -> Int {
  tag = @tag_of(hash)
  var at = @home_of(hash)
  while words[at] != unused {
    entry = words[at] ^ tag
    if entry < @count and matches(words[@start_of(entry)..][..width]) { return entry }
    at = @slot_after(at)
  }

  if @count >= @capacity { panic("room is reserved for an entry before it's added") }
  words[at] = tag | u32(@count)
  @count += 1
  @count - 1
}

// Starts fetching what a search will read first, which in a large table is seldom in the cache.
pub inline fn Table.prefetch_slot(self, words: [u32], hash: u32) { words.prefetch(@home_of(hash)) }

// Once that slot has arrived, starts fetching the entry that it leads to, if that may match.
pub inline fn Table.prefetch_entry(self, words: [u32], hash: u32) {
  entry = words[@home_of(hash)] ^ @tag_of(hash)
  start = @start_of(entry * u32(entry <= @mask))
  for line in 0..width by 16 { words.prefetch(start + line) }
}

pub inline fn Table.copy_entry(self, edit words: [u32], from: Int, to: Int) {
  if from != to { words.copy_items(@start_of(from), @start_of(to), width) }
}

// Moves the entries. None can be found until they've been indexed again.
pub fn Table.move_to(edit self, edit words: [u32], start: Size, capacity: Size) {
  require @count <= capacity

  if start != @start { words.copy_items(@start, start, width * @count) }
  (@start, @capacity) = (start, capacity)
}

// Fills the slots, which from now on begin at `first_slot`.
pub inline fn Table.index(
  edit self,
  edit words: [u32],
  first_slot: Size,
  hash_of: fn([u32]) -> u32,
) {
  @first_slot = first_slot
  @mask = u32((1 << @capacity.bit_width()) - 1)
  words[first_slot..][..slots_per_entry * @capacity].fill(unused)
  var hashes = [u32(0); 128]
  for first in 1..@count by hashes.size {
    size = min(@count - first, hashes.size)
    for n in 0..size {
      hashes[n] = hash_of(words[@start_of(first + n)..][..width])
      @prefetch_slot(words, hashes[n])
    }

    for n, hash in hashes[..size] {
      var at = @home_of(hash)
      while words[at] != unused { at = @slot_after(at) }
      words[at] = @tag_of(hash) | u32(first + n)
    }
  }
}

// A hash's high bits choose its slot, so the tag is made of its low ones.
inline fn Table.tag_of(self, hash: u32) -> u32 { hash *% (@mask +% 1) }

// Scales a hash to the number of slots, which needn't be a power of two.
inline fn Table.home_of(self, hash: u32) -> Int {
  @first_slot + Int((u64(hash) << 32).mul_high(u64(slots_per_entry * @capacity)))
}

inline fn Table.slot_after(self, at: Int) -> Int {
  if at + 1 < @first_slot + slots_per_entry * @capacity { at + 1 } else { @first_slot }
}

// Makes a hash that depends on every bit of a word. The factor is 2^64 over the golden ratio.
pub inline fn hash_of_word(word: u64) -> u32 {
  factor = u64(0x9e37_79b9_7f4a_7c15)
  u32(((word *% factor) ^ word.mul_high(factor)) >> 32)
}
