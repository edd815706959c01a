import sim
import ../tests/samples

// README.md gives this figure.
test "a paused job takes at most 4 KiB, even with a frame for every level" {
  var store = Store.new(Rule.life(), 1 << 20), paused: Job? = none
  far_cells = samples.moved(samples.soup(1, 8), samples.last - 8, samples.last - 8)
  pattern = tree.with_cells(edit store, far_cells)
  store.set_pattern(pattern)
  expect jump(edit store, edit paused, samples.last, 1) fails TooMuchWork { .. }

  var frames = (take paused else panic("it was given up")).frames
  expect frames.size >= 60

  // A list that's full doubles.
  (frame, size) = (frames[0], frames.size)
  bytes = sim.bytes_allocated(() => for _ in size..65 { frames.push(frame) })
  expect 0 < bytes <= 2 * (4 << 10)
}
