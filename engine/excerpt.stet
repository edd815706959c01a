// The part of a pattern that's inside an area. It has its own copies of the blocks that the area's
// edges run through, with the cells outside cleared, and shares the rest with the store.

import ../geometry { Area }
import ./store { Id, Quadrants, Store, empty }
import ./survey { Cut, Side, cut_of, overlaps, part_inside }
import ./tile { Tile, empty_tile, tile_level }
import ./tree { Place }

// One of the store's blocks, or one of the excerpt's own leaves or branches, which is never blank.
pub type Part = stored(Id) | own(Size)

pub const blank: Part = :stored(empty)

pub type Excerpt {
  store: read Store,
  area: Area,
  // It's a square like the store's pattern, and `whole` has its quadrants.
  pub readonly level: Int,
  pub readonly whole: [Part; 4] = [blank; 4],
  leaves: List<Tile> = [],
  branches: List<[Part; 4]> = [],
}

pub fn Excerpt.of(store: Store, area: Area) -> Excerpt {
  var excerpt = Excerpt { store, area, level: store.pattern.level }, known = Map<Cut, Part>()
  place = Place.centered(store.pattern.level)
  excerpt.whole = excerpt.clip_parts(store.pattern.quadrants, place, edit known)
  excerpt
}

// An edge may run through a billion copies of a block, so `known` has what became of each.
fn Excerpt.clip_parts(
  edit self,
  quadrants: Quadrants,
  place: Place,
  edit known: Map<Cut, Part>,
) -> [Part; 4] {
  var parts = [blank; 4]
  for which, block in quadrants {
    // allow(may-not-terminate): each call is one level down, from `max_pattern_level` at most.
    parts[which] = @clip(block, place.quadrant(which), edit known)
  }

  parts
}

fn Excerpt.clip(edit self, block: Id, place: Place, edit known: Map<Cut, Part>) -> Part {
  tiles = @area.at_zoom(tile_level)
  if block == empty or not overlaps(place, tiles) { return blank }

  cut = cut_of(block, place, tiles)
  if not cut.is_at_edge() { return :stored(block) }
  if known.get(cut) is some(part) { return part }

  part = if place.level == tile_level {
    @add_leaf(part_inside(@store.tile(block), place, @area))
  } else {
    parts = @clip_parts(@store.quadrants(block), place, edit known)
    @add_branch(parts)
  }

  known[cut] = part
  part
}

fn Excerpt.add_leaf(edit self, tile: Tile) -> Part {
  if tile == empty_tile { return blank }
  @leaves.push(tile)
  :own(@leaves.size - 1)
}

fn Excerpt.add_branch(edit self, parts: [Part; 4]) -> Part {
  if parts == [blank; 4] { return blank }
  @branches.push(parts)
  :own(@branches.size - 1)
}

pub inline fn Excerpt.quadrants(self, branch: Part) -> [Part; 4] {
  match branch {
    :stored(id) => {
      [a, b, c, d] = @store.quadrants(id)
      [:stored(a), :stored(b), :stored(c), :stored(d)]
    }
    :own(number) => @branches[number]
  }
}

pub inline fn Excerpt.rows(self, leaf: Part) -> [u32] {
  match leaf {
    :stored(id) => @store.rows(id)
    :own(number) => @leaves[number][..]
  }
}

// Returns the smallest area that has all of its live cells, or none if there aren't any.
pub fn Excerpt.bounding_box(self) -> Area? {
  Area {
    left: try @edge(:left),
    top: try @edge(:top),
    right: try @edge(:right),
    bottom: try @edge(:bottom),
  }
}

fn Excerpt.edge(self, side: Side) -> Int? {
  Int(
    try survey.edge_of(
      @whole,
      @level,
      blank,
      side,
      part => @quadrants(part),
      leaf => survey.gap_in(@rows(leaf), side),
    )
  )
}
