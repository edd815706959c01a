import hashlife { Area, OutOfMemory, Rule, TooMuchWork, Universe }
import ./samples { everywhere, glider, gun, life, moved, soup }

test "a chaotic jump is given up, and nothing changes" {
  var universe = Universe.new(Rule.parse("B2/S"), soup(1, 16))
  expect universe.jump(1_000_000_000, max_work: 2000) fails TooMuchWork { max_work: 2000 }
  expect universe.generation == 0 and universe.cells_in(everywhere) == soup(1, 16)
}

test "so is a jump that keeps discarding what it's about to need" {
  var universe = Universe.new(Rule.life(), hashlife.cells_of(glider), 12 << 10)
  expect universe.jump(10.pow(18), max_work: 20_000) fails TooMuchWork { .. }
}

// Tries a jump until it succeeds, with a call in between, and returns how many tries that took.
fn jump_in_tries<E>(
  edit universe: Universe,
  generations: Int,
  max_work: Int,
  max_tries: Int,
  between: fn(edit Universe) fails E,
) -> Int {
  (generation, cells) = (universe.generation, universe.cells_in(everywhere))
  for tries in 1..=max_tries {
    universe.jump(generations, max_work) catch TooMuchWork(_) {
      expect universe.generation == generation and universe.cells_in(everywhere) == cells
      between(edit universe)
      continue
    }

    expect universe.generation == generation + generations
    return tries
  }

  panic("the jump wasn't done in {max_tries} tries")
}

fn do_nothing(edit _universe: Universe) {}

fn gun_in(memory_limit: Int) -> Universe {
  Universe.new(Rule.life(), hashlife.cells_of(gun), memory_limit)
}

test "a jump that was given up carries on from where it stopped" {
  var patient = life(gun), hasty = life(gun)
  patient.jump(1_000_000)
  tries = jump_in_tries(edit hasty, 1_000_000, max_work: 200, max_tries: 100, between: do_nothing)
  expect tries > 1 and hasty.cells_in(everywhere) == patient.cells_in(everywhere)
}

test "a repetitive pattern needs work for each digit of a jump, and not for each generation" {
  var universe = gun_in(each(1 << 20, 1 << 30))
  expect universe.jump(10.pow(18), max_work: 30_000) succeeds
}

test "a jump that repeats an earlier one takes no work" {
  var universe = life("OOO")
  universe.jump(1_000_000)
  expect universe.jump(1_000_000, max_work: 0) succeeds
}

test "a jump that's made in many short tries finishes in the memory that one long try needs" {
  var patient = gun_in(1 << 20), hasty = copy patient
  patient.jump(10.pow(18), max_work: 20_000)
  _ = jump_in_tries(edit hasty, 10.pow(18), max_work: 10, max_tries: 3000, between: do_nothing)
  expect hasty.generation == patient.generation and hasty.population() == patient.population()
}

test "so it does when memory is too short to remember all that the tries have done" {
  set_time_limit(120s)
  (kibibytes, max_work, max_tries) = each(
    (512, 100, 3000),
    (512, 10_000, 30),
    (512, 20_000, 15),
    (300, 1000, 1000),
    (300, 30_000, 34),
  )
  var universe = gun_in(kibibytes << 10)
  _ = jump_in_tries(edit universe, 10.pow(18), max_work, max_tries, between: do_nothing)
  expect universe.generation == 10.pow(18) and universe.population() == 166_666_666_666_666_713
}

type Interruption = other_jump | add_nothing | add_again

test "tries that are interrupted each time still add up, if their futures can be remembered" {
  cells = soup(1, 300)
  var patient = Universe.new(Rule.life(), cells), hasty = copy patient
  (generations, interruption) = (each(5, 40), each(Interruption.all))
  patient.jump(generations)
  _ = jump_in_tries(edit hasty, generations, max_work: 10, max_tries: 400, between: (edit it) => {
    match interruption {
      :other_jump => expect it.jump(1000, max_work: 10) fails TooMuchWork { .. }
      :add_nothing => it.add([])
      :add_again => it.add(cells[..1])
    }
  })

  expect hasty.to_macrocell() == patient.to_macrocell()
}

// With only three lengths, a jump is often the same as the last.
type Length = Int where 0 <= it <= 2
type Call = try_jump(Length, u8) | add_soup(i8) | set_generation(u8) | raise_limit(u16)
type Calls = List<Call> where it.size <= 12

test "whatever comes between tries, a universe has what the calls that succeeded would give" (
  room: u16,
  calls: Calls,
) {
  var hasty = Universe.new(Rule.life(), soup(1, 70), 8000 + Int(room))
  var patient = Universe.new(Rule.life(), soup(1, 70))
  for call in calls {
    {
      make(call, edit hasty, is_patient: false)
      make(call, edit patient, is_patient: true)
    } catch error {
      expect error is TooMuchWork(_) | OutOfMemory(_)
    }

    expect hasty.to_macrocell() == patient.to_macrocell()
  }
}

fn make(call: Call, edit universe: Universe, is_patient: Bool) {
  match call {
    :try_jump(length, max_work) =>
      universe.jump([0, 7, 40][length], if is_patient { samples.last } else { max_work % 64 })
    :add_soup(x) => universe.add(moved(soup(x, 8), x, 0))
    :set_generation(generation) => universe.set_generation(generation)
    :raise_limit(more) => universe.raise_memory_limit(universe.memory_limit() + more)
  }
}

test "reading, setting the generation and raising the limit don't lose a jump's place" {
  var universe = gun_in(512 << 10)
  for _ in 0..2 {
    expect universe.jump(10.pow(18), max_work: 10_000) fails TooMuchWork { .. }
    expect universe.to_macrocell() == life(gun).to_macrocell()
    universe.set_generation(0)
    universe.raise_memory_limit(universe.memory_limit() + 1)
    universe.jump(0)
  }

  expect universe.jump(10.pow(18), max_work: 10_000) succeeds
}

test "a copy of a paused jump and its original each carry on by themselves" {
  var original = gun_in(512 << 10)
  for _ in 0..2 {
    expect original.jump(10.pow(18), max_work: 10_000) fails TooMuchWork { .. }
  }

  var roomier = copy original
  roomier.raise_memory_limit(1 << 20)
  roomier.jump(10.pow(18), max_work: 10_000)
  expect roomier.population() == 166_666_666_666_666_713
  expect original.population() == 36 and original.generation == 0
  expect original.memory_limit() == 512 << 10

  original.jump(10.pow(18), max_work: 10_000)
  expect original.to_macrocell() == roomier.to_macrocell()
}

test "a negative max_work allows only a jump that takes no work" {
  var universe = life(glider), message = ""
  universe.jump(4, max_work: -5) catch TooMuchWork(error) { message = "{error}" }
  expect message == "the jump needs more than its max_work of -5 futures"
  expect universe.jump(0, max_work: -5) succeeds
  expect universe.generation == 0

  universe.jump(4)
  expect universe.bounding_box() == Area { left: 1, top: 1, right: 3, bottom: 3 }

  var empty = life("")
  empty.jump(10.pow(18), max_work: -5)
  expect empty.generation == 10.pow(18)
}
