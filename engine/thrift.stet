// Decides whether a store that's full, but is below its limit, would gain from growing. A chaotic
// pattern seldom needs an old future again, and runs as fast in a few megabytes as in hundreds.
//
// Nothing here can change an answer. A wrong guess only costs time or memory.

// A store grows if it recalls an old future for every so many that it adds.
const futures_per_late_recall = 12

const max_fingerprints = 2048

// All that a Set allocates as it grows to that many.
const fingerprint_bytes = 96 << 10

pub type Thrift {
  // A store that's smaller than this always grows.
  min_bytes: Int,
  // These count from the last decision. A recall is late if discarding would have made it fail.
  pub futures_added: Int = 0,
  pub late_recalls: Int = 0,
  // Of a sample of the discarded blocks, the repeats had been discarded before.
  samples: Int = 0,
  repeats: Int = 0,
  // An estimate of all that has been discarded and made again. Each discard frees about half.
  remade_bytes: Int = 0,
  // The blocks that have been discarded, if their fingerprints are no more than the cutoff.
  discarded: Set<u32> = Set(),
  cutoff: u32 = u32.max_value() >> 6,
}

pub fn Thrift.new(min_bytes: Int = 3 << 20) -> Thrift { Thrift { min_bytes } }

// Returns the most that its fingerprints can take, in a store that has this limit.
pub inline fn Thrift.max_bytes(self, memory_limit: Int) -> Int {
  if memory_limit > @min_bytes { fingerprint_bytes } else { 0 }
}

// Says whether a full store of this size should grow, instead of discarding.
pub fn Thrift.should_grow(edit self, bytes: Int) -> Bool {
  // This holds if no future was added, as when cells are loaded and there's nothing to discard.
  recalls_late = @late_recalls >= @futures_added / futures_per_late_recall

  // A period can be too long for any future to last until it's needed. So a store also grows in
  // step with what it has had to make again, which keeps that waste in proportion to its size.
  if @samples > 0 { @remade_bytes += bytes / 2 / @samples * @repeats }
  (@futures_added, @late_recalls, @samples, @repeats) = (0, 0, 0, 0)
  bytes < @min_bytes or recalls_late or @remade_bytes >= bytes / 4
}

// A fingerprint is a hash of a block's cells, so it stays the same when the block's id doesn't.
pub inline fn Thrift.note_discarded(edit self, fingerprint: u32) {
  if fingerprint <= @cutoff { @sample(fingerprint) }
}

fn Thrift.sample(edit self, fingerprint: u32) {
  @samples += 1
  @repeats += Int(@discarded.has(fingerprint))
  @discarded.add(fingerprint)
  if @discarded.size < max_fingerprints { return }

  cutoff = @cutoff >> 1
  @discarded.retain(earlier => earlier <= cutoff)
  @cutoff = cutoff
}
