import ../tests/samples
import ./jumping
import ./store { store_with }

// This counts the work, so a search that has lost its shortcut fails here without timing out.
test "a search looks at a repeated tile only once, along any of an area's four edges" {
  radius = 10_005
  var store = store_with(samples.flood(), [Cell { x: 0, y: 0 }], 1 << 20)
  var paused: jumping.Job? = none
  square = jumping.jump(edit store, edit paused, radius, Int.max_value())
  store.set_pattern(square)

  var visits = 0
  each_block(store, samples.areas_around(radius)[each(0..4)], tile_level, (_, _) => {
    visits += 1
    false
  })

  // A side of the square has 626 tiles: two corners, and copies of one other.
  expect visits == 3
}
