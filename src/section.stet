// The cross-section of the weld, with the hits from all around the pipe laid over each other.
import ./locate { Hit }
import ./setup { Setup }

// The part of the pipe that's drawn: the weld, with some parent metal on each side.
pub data View { left_um: Int, right_um: Int, wall_um: Int }

pub fn View.new(setup: Setup) -> View {
  var left_um = 0, right_um = 0
  for point in setup.outline {
    (left_um, right_um) = (min(left_um, point.left_mm.units), max(right_um, point.right_mm.units))
  }

  for bead in [setup.cap, setup.root].filter_map(it => it) {
    (left_um, right_um) = (min(left_um, bead.left_mm.units), max(right_um, bead.right_mm.units))
  }

  wall_um = setup.wall_mm.units
  margin_um = max(setup.heat_affected_mm.units, setup.tolerance_mm.units) + wall_um / 2
  View {
    left_um: (left_um - margin_um).floor_div(1000) * 1000,
    right_um: (right_um + margin_um).ceil_div(1000) * 1000,
    wall_um,
  }
}

pub fn View.width_um(self) -> Int { @right_um - @left_um }

pub fn View.shows(self, hit: Hit) -> Bool { @left_um <= hit.offset_um < @right_um }

// The hit that stands for a cell, and the number of its finding.
pub data Spot { hit: Hit, finding: Int }

// The cells are in rows, from the outer surface down.
pub data Grid { columns: Int, rows: Int, cells: List<Spot?>, hits_out_of_view: Int }

pub fn Grid.new(view: View, columns: Int, rows: Int, spots: [Spot]) -> Grid {
  var cells = List<Spot?>.filled(columns * rows, none), hits_out_of_view = 0
  for spot in spots {
    hit = spot.hit
    if not view.shows(hit) {
      hits_out_of_view += 1
      continue
    }

    // The inner surface itself belongs to the last row.
    row = Int(hit.depth_um) * rows / (view.wall_um + 1)
    column = (hit.offset_um - view.left_um) * columns / view.width_um()
    edit cell = cells[row * columns + column]
    if cell is not some(other) or outranks(hit, other.hit) { cell = spot }
  }

  Grid { columns, rows, cells, hits_out_of_view }
}

// A likely flaw is drawn over any other echo, however strong that is.
fn outranks(a: Hit, b: Hit) -> Bool {
  if a.zone.kind == b.zone.kind {
    a.strength > b.strength
  } else {
    Int(a.zone.kind) < Int(b.zone.kind)
  }
}

pub fn Grid.at(self, row: Int, column: Int) -> Spot? { @cells[row * @columns + column] }

// This is empty if every hit is in view.
pub fn Grid.note(self) -> Text {
  if @hits_out_of_view == 0 { return "" }
  "Too far from the weld to draw: {@hits_out_of_view.with_noun("sample", "samples")}."
}
