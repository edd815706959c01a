// Takes two small patterns a trillion generations into the future, and shows what became of them.

import hashlife { Rule, Universe }

// These 28 cells never stop growing. They become two engines that leave trails of blocks.
const line = "OOOOOOOO.OOOOO...OOO......OOOOOOO.OOOOO"

fn show(universe: Universe) {
  generation = universe.generation.with_commas()
  population = universe.population().with_commas()
  Console.print("{universe.rule}, generation {generation}: {population} cells")

  box = universe.bounding_box() else return
  view = universe.view(box, 72, 32)
  Console.print("From ({box.left}, {box.top}) to ({box.right}, {box.bottom}), at 1:2^{view.zoom}")
  Console.print("{view}\n")
}

fn main() {
  var life = Universe.new(Rule.life(), hashlife.cells_of(line), memory_limit: 4 << 20)
  show(life)
  life.jump(1_000_000_000_000)
  show(life)

  // Under this rule, a single cell grows into a fractal.
  var fractal = Universe.new(Rule.parse("B1357/S02468"), hashlife.cells_of("O"))
  fractal.jump(13 << 36)
  show(fractal)

  // One generation earlier, it has more cells than an Int can count.
  var crowded = Universe.new(fractal.rule, hashlife.cells_of("O"))
  crowded.jump((13 << 36) - 1)
  show(crowded) catch error { Console.print("One generation earlier, {error}.") }
}
