import sim

fn Thrift.note_nth(edit self, n: Int) { @note_discarded(u32.wrap(n * 0x9e37_79b9) >> 6) }

test "the fingerprints never take more than is set aside for them" {
  var thrift = Thrift.new()
  bytes = sim.bytes_allocated(() => {
    for n in 1..max_fingerprints { thrift.note_nth(n) }
  })

  expect thrift.discarded.size == max_fingerprints - 1 and bytes <= thrift.max_bytes(1 << 30)
  for n in max_fingerprints..50_000 {
    thrift.note_nth(n)
    expect thrift.discarded.size < max_fingerprints
  }
}
