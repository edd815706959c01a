import sim
import ../tests/samples
import ./store { check_future_slots, have_same_tables, store_with, work_done }

// README.md gives this figure.
test "a paused job takes at most 4 KiB, even with a frame for every level" {
  far_cells = samples.moved(samples.soup(1, 8), samples.last - 8, samples.last - 8)
  var store = store_with(Rule.life(), far_cells, 1 << 20), paused: Job? = none
  expect jump(edit store, edit paused, samples.last, 1) fails TooMuchWork { .. }

  var frames = (take paused else panic("it was given up")).frames
  expect frames.size >= 60

  // A list that's full doubles.
  (frame, size) = (frames[0], frames.size)
  bytes = sim.bytes_allocated(() => for _ in size..65 { frames.push(frame) })
  expect 0 < bytes <= 2 * (4 << 10)
}

type ShortTry = Int where 1 <= it <= 40
type Generations = Int where 1 <= it <= 300

test "a jump that's made in many tries leaves the same futures as one that's made in one" (
  seed: u16,
  generations: Generations,
  max_work: ShortTry,
) {
  var patient = store_with(Rule.life(), samples.soup(seed, 60), 1 << 30)
  var hasty = copy patient, paused: Job? = none
  _ = lone_try(edit patient, generations, 1 << 40)
  while has_given_up(edit hasty, edit paused, generations, max_work) {}

  expect have_same_tables(hasty, patient)
  check_future_slots(edit hasty)
}

// It holds 7 to 70 KB, which is far less than these jumps would remember.
fn cramped_store(seed: Int, room: u8) -> Store {
  store_with(Rule.life(), samples.soup(seed, 70), 7000 + 250 * Int(room))
}

test "short tries finish wherever one long try does, in at most ten times its work" (
  seed: u16,
  room: u8,
  span: u8,
  more_work: u8,
) {
  set_time_limit(120s)
  (generations, max_work) = (300 + 5 * Int(span), 100 + Int(more_work))
  var patient = cramped_store(seed, room), hasty = copy patient, paused: Job? = none
  _ = lone_try(edit patient, generations, 10_000) catch _ { return }

  var allowed = max_work
  while has_given_up(edit hasty, edit paused, generations, max_work) {
    expect allowed <= 10 * work_done(patient)
    allowed += max_work
  }
}

type Limits = List<u8> where 1 <= it.size <= 4

// Whether a jump fits in a tight limit turns on just when the store fills up. So tries can only be
// sure to finish wherever one long try does if they do the same things in the same order.
test "tries of any sizes leave the store just as one long try does, and don't run ahead" (
  seed: u16,
  room: u8,
  generations: Generations,
  limits: Limits,
) {
  set_time_limit(120s)
  var patient =
    store_with(Rule.life(), samples.soup(seed, 130), 12_000 + 30 * Int(room) * Int(room))
  var hasty = copy patient, paused: Job? = none, tries = 0, allowed = 0
  is_out_of_memory = has_run_out(() => { _ = lone_try(edit patient, generations, Int.max_value()) })
  expect is_out_of_memory == has_run_out(
    () => loop {
      max_work = 1 + Int(limits[tries % limits.size]) % 40
      tries += 1
      if not has_given_up(edit hasty, edit paused, generations, max_work) { return }
      allowed += max_work
      expect work_done(hasty) <= allowed
    }
  )

  expect have_same_tables(hasty, patient) and work_done(hasty) == work_done(patient)
}

test "each try that's given up works out exactly its own max_work" (seed: u16, limits: Limits) {
  var store = store_with(Rule.life(), samples.soup(seed, 130), 1 << 30)
  var paused: Job? = none, allowed = 0
  for max_work in limits {
    expect has_given_up(edit store, edit paused, 5000 + Int(seed), max_work)
    allowed += max_work
    expect work_so_far(store, paused) == allowed
  }
}

// This includes the part that's been done of a batch that isn't finished.
fn work_so_far(take store: Store, take paused: Job?) -> Int {
  abandon(edit store, edit paused)
  work_done(store)
}

fn has_run_out<E>(work: fn() fails OutOfMemory | E) -> Bool fails E {
  work() catch OutOfMemory(_) { return true }
  false
}

fn lone_try(edit store: Store, generations: Int, max_work: Int) -> Tree {
  var paused: Job? = none
  jump(edit store, edit paused, generations, max_work)
}

fn has_given_up(edit store: Store, edit paused: Job?, generations: Int, max_work: Int) -> Bool {
  _ = jump(edit store, edit paused, generations, max_work) catch TooMuchWork(_) { return true }

  false
}
