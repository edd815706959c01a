// Discards the futures that were used least recently, and the blocks that nothing needs. It keeps
// its notes in the tables' slots, which have to be filled again afterward anyway.

part of store

// How long an entry has gone unused, in steps of about a twentieth of the futures that are stored.
type Age = u32

const in_use: Age = 0
const oldest: Age = 63
const unreachable: Age = 64

// Where there's a word for each future and each block. Leaves are in reverse order, just before
// the branches, so that either kind of id is found by one sum.
type Notes { first_future: Size, first_block: Size, last_leaf: u32, end: Size }

inline fn Notes.of_block(self, id: u32) -> Int { @first_block + Int(id +% @last_leaf) }

inline fn Notes.of_leaf(self, entry: Int) -> Int { @of_block(u32(leaf_id(entry))) }

// Keeps what's in use. The most recently used futures, with their blocks, get a third
// of what that leaves of `max_kept` bytes.
fn Store.discard(edit self, max_kept: Int) {
  first_block = @first_slot() + @futures.count
  notes = Notes {
    first_future: @first_slot(),
    first_block,
    last_leaf: u32(@leaves.count - 1),
    end: first_block + @leaves.count - 1 + @branches.count,
  }

  bytes_by_age = @note_ages(notes)
  var spare = (max_kept - bytes_by_age[in_use]) / 3, last_kept = in_use
  while last_kept < oldest and bytes_by_age[last_kept + 1] <= spare {
    last_kept += 1
    spare -= bytes_by_age[last_kept]
  }

  if @bytes() < @max_bytes() { @tell_thrift(notes, last_kept) }
  @compact(notes, last_kept)
}

// Reports the fingerprint of each branch that's about to be dropped.
fn Store.tell_thrift(edit self, notes: Notes, last_kept: Age) {
  fingerprints = Notes { ..notes, first_block: notes.end }
  edit words = @words[..]
  for entry in 0..@leaves.count {
    words[fingerprints.of_leaf(entry)] = words[@leaves.start_of(entry) + leaf_hash]
  }

  for entry in 1..@branches.count {
    var parts = quadrants_in(words[@branches.start_of(entry)..])
    for edit id in parts { id = Id(words[fingerprints.of_block(u32(id))]) }
    fingerprint = hash_of(parts)
    words[fingerprints.of_block(u32(entry))] = fingerprint
    if words[notes.of_block(u32(entry))] > last_kept { @thrift.note_discarded(fingerprint) }
  }
}

// A block is as young as the youngest thing that needs it. Returns the bytes of each age.
fn Store.note_ages(edit self, notes: Notes) -> [Int; unreachable + 1] {
  var bytes = [0; unreachable + 1]
  edit words = @words[..]
  words[notes.first_block..notes.end].fill(unreachable)
  words[notes.of_block(u32(empty))] = in_use
  for id in @pattern.quadrants { words[notes.of_block(u32(id))] = in_use }
  for id in @held { words[notes.of_block(u32(id))] = in_use }

  words[notes.first_future..notes.first_block].fill(unreachable)
  for entry in @unfinished { words[notes.first_future + entry] = in_use }

  step_bits = (@futures.count / 32).bit_width()
  for entry in 1..@futures.count {
    start = @futures.start_of(entry)
    steps = (@now -% words[start + future_last_used]) >> step_bits
    age = min(words[notes.first_future + entry], min(steps, oldest - 1) + 1)
    words[notes.first_future + entry] = age
    bytes[age] += bytes_per_future
    for id in quadrants_in(words[start..]) { need(edit words, notes, u32(id), age) }
    need(edit words, notes, words[start + future_middle], age)
  }

  // Going backward, a branch is reached after all of those that it's a part of.
  for entry in reverse 0..@branches.count {
    age = words[notes.of_block(u32(entry))]
    bytes[age] += bytes_per_branch
    for id in quadrants_in(words[@branches.start_of(entry)..]) {
      need(edit words, notes, u32(id), age)
    }
  }

  for entry in 0..@leaves.count { bytes[words[notes.of_leaf(entry)]] += bytes_per_leaf }
  bytes
}

inline fn need(edit words: [u32], notes: Notes, id: u32, age: Age) {
  at = notes.of_block(id)
  words[at] = min(words[at], age)
}

// Drops what's older than `last_kept`, and moves the rest together, in the same order. As an entry
// moves, its note changes from its age to its new number.
fn Store.compact(edit self, notes: Notes, last_kept: Age) {
  edit words = @words[..]
  words[notes.of_block(u32(empty))] = u32(empty)

  var kept = 1
  for entry in 1..@leaves.count {
    if words[notes.of_leaf(entry)] > last_kept { continue }
    words[notes.of_leaf(entry)] = u32(leaf_id(kept))
    @leaves.copy_entry(edit words, entry, kept)
    kept += 1
  }

  @leaves.count = replace(edit kept, 1)
  for entry in 1..@branches.count {
    if words[notes.of_block(u32(entry))] > last_kept { continue }
    words[notes.of_block(u32(entry))] = u32(kept)
    @branches.copy_entry(edit words, entry, kept)
    for which in 0..4 {
      renumber(edit words, notes, @branches.start_of(kept) + which)
    }

    kept += 1
  }

  @branches.count = replace(edit kept, 1)
  for entry in 1..@futures.count {
    if words[notes.first_future + entry] > last_kept { continue }
    words[notes.first_future + entry] = u32(kept)
    @futures.copy_entry(edit words, entry, kept)
    for field in [nw, ne, sw, se, future_middle] {
      renumber(edit words, notes, @futures.start_of(kept) + field)
    }

    kept += 1
  }

  @futures.count = kept
  for edit entry in @unfinished { entry = words[notes.first_future + entry] }
  for edit id in @pattern.quadrants { id = Id(words[notes.of_block(u32(id))]) }
  for edit id in @held { id = Id(words[notes.of_block(u32(id))]) }
}

inline fn renumber(edit words: [u32], notes: Notes, at: Int) {
  words[at] = words[notes.of_block(words[at])]
}
