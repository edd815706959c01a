// A hash table whose entries and slots are in a list of words that it shares with other tables.
// Memory can then pass from one table to another, with nothing allocated or freed.

// At least half of the slots are unused, so that most searches read only one.
pub const slots_per_entry = 2

const unused: u32 = 0

// Each entry is `width` words long, and a new one goes at the end. Entry 0 is all zeros, and is
// never found.
pub type Table<width> {
  pub readonly count: Size = 1,
  pub readonly capacity: Size = 1,
  // Where the entries and the slots are among the words.
  pub readonly start: Size,
  pub readonly first_slot: Size,
  // A slot has an entry's number in these bits. Its other bits are from the entry's hash, so that
  // a search seldom reads a wrong entry.
  mask: u32 = 0,
}

// Makes a table that has room for just entry 0. It has to be moved and indexed before it's used.
pub fn Table.new(start: Size, first_slot: Size) -> Table<width> { Table { start, first_slot } }

// Returns the position of an entry's first word.
pub inline fn Table.start_of(self, entry: Int) -> Int { @start + width * entry }

// Returns the number of the entry that matches. If there's none, it adds one and returns `count` as
// it was, and the caller then has to write that entry.
pub inline fn Table.find_or_add(
  edit self,
  edit words: [u32],
  hash: u32,
  matches: fn([u32]) -> Bool,
) -> Int {
  claim 0 <= result <= old @count
  claim if result < old @count {
    @count == old @count and words == old words and matches(words[@start_of(result)..][..width])
  } else {
    @count == old @count + 1 and @count <= @capacity
  }

  claim every at in 0..min(@first_slot, words.size) { words[at] == (old words)[at] }

  tag = @tag_of(hash)
  var at = @home_of(hash)
  while words[at] != unused {
    invariant at >= @first_slot

    entry = words[at] ^ tag
    if entry < @count and matches(words[@start_of(entry)..][..width]) { return entry }
    at = @slot_after(at)
  }

  if @count >= @capacity { panic("room is reserved for an entry before it's added") }
  words[at] = tag | u32(@count)
  @count += 1
  @count - 1
}

// Removes an entry, and moves the last one into its place.
pub inline fn Table.swap_remove(
  edit self,
  edit words: [u32],
  entry: Int,
  hash_of: fn([u32]) -> u32,
) {
  spec earlier = (old self).entries(old words)
  proved require 1 <= entry < @count, @end() <= min(@first_slot, words.size)
  claim @count == old @count - 1
  claim @entries(words) == earlier.with_item_at(entry, earlier[@count])[..@count]
  claim every at in 0..@start { words[at] == (old words)[at] }

  last = @count - 1
  @free_slot(edit words, @slot_of(words, entry, hash_of), hash_of)
  if entry < last {
    slot = @slot_of(words, last, hash_of)
    words[slot] = (words[slot] & ~@mask) | u32(entry)
  }

  @copy_entry(edit words, last, entry)
  @truncate(last, proof_only(words))
}

inline fn Table.slot_of(self, words: [u32], entry: Int, hash_of: fn([u32]) -> u32) -> Int {
  claim result >= @first_slot

  var at = @home_of(hash_of(words[@start_of(entry)..][..width]))
  while words[at] & @mask != entry {
    invariant at >= @first_slot

    if words[at] == unused { panic("every entry has a slot") }
    at = @slot_after(at)
  }

  at
}

// A search stops at an unused slot, so any later entry whose search would cross the gap fills it.
inline fn Table.free_slot(self, edit words: [u32], slot: Int, hash_of: fn([u32]) -> u32) {
  proved require slot >= @first_slot
  claim every at in 0..min(@first_slot, words.size) { words[at] == (old words)[at] }

  var gap = slot, at = @slot_after(slot)
  while words[at] != unused {
    invariant at >= @first_slot, gap >= @first_slot

    home = @home_of(hash_of(words[@start_of(words[at] & @mask)..][..width]))
    if @slots_between(home, at) >= @slots_between(gap, at) {
      words[gap] = words[at]
      gap = at
    }

    at = @slot_after(at)
  }

  words[gap] = unused
}

// Starts fetching what a search will read first, which in a large table is seldom in the cache.
pub inline fn Table.prefetch_slot(self, words: [u32], hash: u32) { words.prefetch(@home_of(hash)) }

// Once that slot has arrived, starts fetching the entry that it leads to, if that may match.
pub inline fn Table.prefetch_entry(self, words: [u32], hash: u32) {
  entry = words[@home_of(hash)] ^ @tag_of(hash)
  start = @start_of(entry * u32(entry <= @mask))
  for line in 0..width by 16 { words.prefetch(start + line) }
}

pub inline fn Table.copy_entry(self, edit words: [u32], from: Int, to: Int) {
  spec earlier = @entries(old words)
  proved require 0 <= to <= from < @count, @end() <= words.size
  claim @entries(words) == earlier.with_item_at(to, earlier[from])
  claim every at in 0..words.size {
    if not @start <= at < @end() { words[at] == (old words)[at] }
  }

  if from != to { words.copy_items(@start_of(from), @start_of(to), width) }
}

// Drops the entries from `count` on. None can be found until they've been indexed again.
pub inline fn Table.truncate(edit self, count: Size, words: ProofOnly<List<u32>>) {
  proved require count <= @count, @end() <= words.size
  claim @count == count, @entries(words) == (old self).entries(words)[..count]

  @count = count
}

// Moves the entries. None can be found until they've been indexed again.
pub fn Table.move_to(edit self, edit words: [u32], start: Size, capacity: Size) {
  require @count <= capacity
  proved require @end() <= words.size
  claim @start == start, @capacity == capacity, @end() <= words.size
  claim @entries(words) == (old self).entries(old words)
  claim every at in 0..words.size {
    if not @start <= at < @end() { words[at] == (old words)[at] }
  }

  if start != @start { words.copy_items(@start, start, width * @count) }
  (@start, @capacity) = (start, capacity)
}

// Fills the slots, which from now on begin at `first_slot`.
pub inline fn Table.index(
  edit self,
  edit words: [u32],
  first_slot: Size,
  hash_of: fn([u32]) -> u32,
) {
  claim @first_slot == first_slot
  claim first_slot <= words.size and words[..first_slot] == (old words)[..first_slot]

  @first_slot = first_slot
  @mask = u32((1 << @capacity.bit_width()) - 1)
  words[first_slot..][..slots_per_entry * @capacity].fill(unused)
  var hashes = [u32(0); 128]
  for first in 1..@count by hashes.size {
    size = min(@count - first, hashes.size)
    for n in 0..size {
      hashes[n] = hash_of(words[@start_of(first + n)..][..width])
      @prefetch_slot(words, hashes[n])
    }

    for n, hash in hashes[..size] {
      var at = @home_of(hash)
      while words[at] != unused {
        invariant at >= first_slot

        at = @slot_after(at)
      }

      words[at] = @tag_of(hash) | u32(first + n)
    }
  }
}

// A hash's high bits choose its slot, so the tag is made of its low ones.
inline fn Table.tag_of(self, hash: u32) -> u32 { hash *% (@mask +% 1) }

// Scales a hash to the number of slots, which needn't be a power of two.
inline fn Table.home_of(self, hash: u32) -> Int {
  @first_slot + Int((u64(hash) << 32).mul_high(u64(slots_per_entry * @capacity)))
}

inline fn Table.slot_after(self, at: Int) -> Int {
  if at + 1 < @first_slot + slots_per_entry * @capacity { at + 1 } else { @first_slot }
}

inline fn Table.slots_between(self, from: Int, to: Int) -> Int {
  (to - from).floor_mod(slots_per_entry * @capacity)
}

// Where the entries end, and where they would if the table were full.
pub spec fn Table.end(self) -> Int { @start + width * @count }

pub spec fn Table.limit(self) -> Int { @start + width * @capacity }

// Returns each entry's words.
pub spec fn Table.entries(self, words: [u32]) -> [[u32]] {
  if @end() <= words.size { chunked<width>(words[@start..@end()], @count) } else { [] }
}

pub spec fn chunked<width>(words: [u32], count: Int) -> [[u32]] {
  opaque

  require count >= 0, words.size == width * count
  claim result.size == count

  range_list(0, count).map(entry => words[width * entry..width * entry + width])
}

pub proof fn entry_of<width>(table: Table<width>, words: [u32], entry: Int) {
  require table.end() <= words.size, 0 <= entry < table.count

  start = table.start + width * entry
  claim table.entries(words)[entry] == words[start..start + width]
}

// The entries are the same if their words are.
pub proof fn entries_are_kept<width>(table: Table<width>, earlier: [u32], words: [u32]) {
  require table.end() <= min(earlier.size, words.size)
  require every at in table.start..table.end() { words[at] == earlier[at] }
  claim table.entries(words) == table.entries(earlier)
}

// Says that one entry was written, or added at the end, and gives its new words.
pub proof fn entry_is_written<width>(
  before: Table<width>,
  earlier: [u32],
  table: Table<width>,
  words: [u32],
  entry: Int,
) {
  require before.end() <= earlier.size, table.end() <= words.size, before.start == table.start
  require 0 <= entry <= before.count, table.count == max(before.count, entry + 1)

  start = table.start + width * entry

  require every at in before.start..before.end() {
    if not start <= at < start + width { words[at] == earlier[at] }
  }

  entries = before.entries(earlier)
  written = words[start..start + width]
  claim table.entries(words)
    == if entry < before.count { entries.with_item_at(entry, written) } else { entries + [written] }
}
