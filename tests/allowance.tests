import hashlife { Area, OverAllowance, Rule, Universe }
import ./samples { gun }

fn box_of(universe: Universe) -> Area { universe.bounding_box() else panic("it died out") }

test "a list of a gun's billions of cells is refused, and the run carries on" {
  var universe = Universe.new(Rule.life(), hashlife.cells_of(gun), 64 << 20)
  universe.jump(10.pow(10))
  box = box_of(universe)
  expect box == Area { left: 0, top: 0, right: 2_500_000_017, bottom: 2_500_000_004 }
  expect universe.cells_in(box) fails OverAllowance { allowance: 1_073_741_824 }

  expect universe.generation == 10.pow(10) and universe.population() == 1_666_666_713
  expect universe.cells_in(Area { left: 0, top: 0, right: 35, bottom: 8 }).size == 48
  universe.jump(30)
  expect universe.population() == 1_666_666_718
}
