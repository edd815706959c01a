// Times a researcher's runs. Name the ones that you want, or none for all of them, and give a
// number to repeat each so many times. The answers go to standard output, so that two builds can be
// compared, and the best times go to standard error.

import hashlife { Cell, Rule, Universe }
import random
import ./soups { soup }

const gun = """
  ........................O...........
  ......................O.O...........
  ............OO......OO............OO
  ...........O...O....OO............OO
  OO........O.....O...OO..............
  OO........O...O.OO....O.O...........
  ..........O.....O.......O...........
  ...........O...O....................
  ............OO......................
  """

const puffer_train = """
  ...O.
  ....O
  O...O
  .OOOO
  .....
  .....
  .....
  O....
  .OO..
  ..O..
  ..O..
  .O...
  .....
  .....
  ...O.
  ....O
  O...O
  .OOOO
  """

const line = "OOOOOOOO.OOOOO...OOO......OOOOOOO.OOOOO"

// The last four aren't among the researcher's runs. They show whether tuning has hurt other work.
type Run = large | cramped | highlife | watched | growing | tiny | fractal | chaotic | scattered

// Sums up everything that was read after a run's jumps.
type Readings { count: Int = 0, digest: u64 = 0 }

fn Readings.note(edit self, number: Int) { @digest = @digest *% 1_000_003 +% u64.wrap(number) }

fn Readings.jump_and_read(edit self, edit universe: Universe, generations: Int) {
  universe.jump(generations)
  @count += 1
  @note(universe.population())
  box = universe.bounding_box() else return
  for edge in [box.left, box.top, box.right, box.bottom] { @note(edge) }

  view = universe.view(box, 800, 600)
  @note(view.zoom)
  for n in 0..min(view.columns, view.rows) { @note(view.population_at(n, n)) }
}

fn perform(run: Run, edit readings: Readings) {
  match run {
    :large => {
      var universe = Universe.new(Rule.life(), soup(2048))
      readings.jump_and_read(edit universe, 1_000_000_000)
    }

    :cramped => {
      var universe = Universe.new(Rule.life(), soup(1024), memory_limit: 16 << 20)
      readings.jump_and_read(edit universe, 1_000_000_000)
    }

    :highlife => {
      var universe = Universe.new(Rule.parse("B36/S23"), soup(512))
      readings.jump_and_read(edit universe, 1_000_000)
    }

    :watched => {
      var universe = Universe.new(Rule.life(), soup(512))
      for _ in 0..5000 { readings.jump_and_read(edit universe, 1) }
    }

    :growing => for drawing in [gun, puffer_train, line] {
      var universe = Universe.new(Rule.life(), hashlife.cells_of(drawing))
      for _ in 0..1000 { readings.jump_and_read(edit universe, 1_000_000) }
      readings.jump_and_read(edit universe, 10.pow(18))
    }

    :tiny => for generations in 0..20_000 {
      var universe = Universe.new(Rule.life(), hashlife.cells_of(".O.\n..O\nOOO"))
      readings.jump_and_read(edit universe, generations % 100)
    }

    :fractal => for width in 1..=20 {
      var universe = Universe.new(Rule.parse("B1357/S02468"), soup(width))
      for _ in 0..20 { readings.jump_and_read(edit universe, 1_000_003) }
    }

    :chaotic => {
      var universe = Universe.new(Rule.parse("B2/S"), soup(16))
      readings.jump_and_read(edit universe, 2000)
    }

    :scattered => {
      var rng = random.new(1)
      cells = List.filled_by(50_000, _ => Cell { x: rng.below(1 << 40), y: rng.below(1 << 40) })
      var universe = Universe.new(Rule.parse("B3/S023"), cells)
      readings.jump_and_read(edit universe, 0)
    }
  }
}

fn main() {
  args = Env.args()
  rounds = args.filter_map(arg => arg.to_int()).last() else 1
  named = Run.all.filter(run => args.any(arg => arg == run.name))
  for run in Run.all {
    if not named.is_empty() and not named.has(run) { continue }
    var readings = Readings {}, times = List<Duration>()
    for _ in 0..rounds {
      start = Clock.monotonic()
      perform(run, edit readings)
      times.push(Clock.monotonic() - start)
    }

    if times.min() is some(best) { Log.line("{run.name} took {best.ms()} ms") }
    Console.print("{run.name}: {readings.count} readings, digest {readings.digest.hex(16)}")
  }
}
