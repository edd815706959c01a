import sim
import ../geometry { Cell }
import ../tests/samples
import ./levels { max_level, max_pattern_level }
import ./store { check_future_slots, have_same_tables, store_with, work_done }

// README.md gives this figure.
test "a paused job takes at most 4 KiB, even with a frame for every level" {
  far_cells = samples.moved(samples.soup(1, 8), samples.last - 8, samples.last - 8)
  var store = store_with(Rule.life(), far_cells, 1 << 20), paused: Job? = none
  expect jump(edit store, edit paused, samples.last, 1) fails TooMuchWork { .. }

  var frames = (take paused else panic("it was given up")).frames
  expect frames.size >= 60

  // A list that's full doubles.
  (frame, size) = (frames[0], frames.size)
  bytes = sim.bytes_allocated(() => for _ in size..65 { frames.push(frame) })
  expect 0 < bytes <= 2 * (4 << 10)
}

test "the widest pattern, and its longest jump, reach the highest levels and go no further" {
  corners = [samples.first, samples.last].map(at => Cell { x: at, y: at })
  var store = store_with(samples.flood(), corners, 1 << 30), paused: Job? = none
  widest = jump(edit store, edit paused, samples.last, Int.max_value())
  expect widest.level == max_pattern_level

  store.set_pattern(widest)
  abandon(edit store, edit paused)
  expect Job.begin(edit store, samples.last, is_batched: true).level == max_level
}

type Ending = done | given_up | out_of_memory

fn ending_of_try(edit store: Store, edit paused: Job?, generations: Int, max_work: Int) -> Ending {
  _ = jump(edit store, edit paused, generations, max_work) catch error {
    return match error {
      TooMuchWork(_) => :given_up
      OutOfMemory(_) => :out_of_memory
    }
  }

  :done
}

// Whether a jump fits in a tight limit turns on just when the store fills up. So tries can only be
// sure to finish wherever one long try does if they do the same things in the same order. This
// expects that of tries that take each of `short_tries` in turn as their max_work.
fn check_tries(start: Store, generations: Int, long_try: Int, short_tries: [Int]) {
  var patient = copy start, unused: Job? = none
  ending = ending_of_try(edit patient, edit unused, generations, long_try)
  if ending is :given_up { return }

  var hasty = copy start, paused: Job? = none, tries = 0, allowed = 0
  loop {
    max_work = short_tries[tries % short_tries.size]
    outcome = ending_of_try(edit hasty, edit paused, generations, max_work)
    if outcome == ending { break }

    (tries, allowed) = (tries + 1, allowed + max_work)
    expect outcome is :given_up and work_done(hasty) <= allowed
    if ending is :done { expect allowed <= 10 * work_done(patient) }
  }

  expect have_same_tables(hasty, patient) and work_done(hasty) == work_done(patient)
  check_future_slots(edit hasty)
}

type Generations = Int where 1 <= it <= 300
type Limits = List<u8> where 1 <= it.size <= 4
type ShortTry = Int where 1 <= it <= 40

test "tries of any sizes leave the store just as one long try does, and don't run ahead" (
  seed: u16,
  room: u8,
  generations: Generations,
  limits: Limits,
) {
  set_time_limit(120s)
  store = store_with(Rule.life(), samples.soup(seed, 130), 12_000 + 30 * Int(room) * Int(room))
  check_tries(store, generations, Int.max_value(), limits.map(limit => 1 + Int(limit) % 40))
}

test "so they do with memory to spare" (seed: u16, generations: Generations, max_work: ShortTry) {
  store = store_with(Rule.life(), samples.soup(seed, 60), 1 << 30)
  check_tries(store, generations, 1 << 40, [max_work])
}

// The store holds 7 to 70 KB.
test "so they do in a long jump, which would remember far more than fits" (
  seed: u16,
  room: u8,
  span: u8,
  more_work: u8,
) {
  set_time_limit(120s)
  store = store_with(Rule.life(), samples.soup(seed, 70), 7000 + 250 * Int(room))
  check_tries(store, 300 + 5 * Int(span), 10_000, [100 + Int(more_work)])
}

test "each try that's given up works out exactly its own max_work" (seed: u16, limits: Limits) {
  var store = store_with(Rule.life(), samples.soup(seed, 130), 1 << 30)
  var paused: Job? = none, allowed = 0
  for max_work in limits {
    expect ending_of_try(edit store, edit paused, 5000 + Int(seed), max_work) is :given_up
    allowed += max_work
    expect work_so_far(store, paused) == allowed
  }
}

// This includes the part that's been done of a batch that isn't finished.
fn work_so_far(take store: Store, take paused: Job?) -> Int {
  abandon(edit store, edit paused)
  work_done(store)
}
