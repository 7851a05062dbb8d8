// Draws the cross-section in characters, for the report.
import ./outline { Face }
import ./section { Layout, Section, Spot, View }
import ./setup { Bead, Setup }

const columns = 72
const min_rows = 6
const max_rows = 20

pub fn layout(setup: Setup) -> Layout {
  view = View(setup)

  // A character is about twice as tall as it's wide.
  Layout(view, columns, (view.wall_um * columns / (2 * view.width_um())).clamp(min_rows, max_rows))
}

pub fn draw(setup: Setup, section: Section) -> Text {
  view = section.sketch.view
  rows = section.sketch.rows
  spots = section.sketch_spots()

  var text = "Cross-section (mm), from offset {view.left_um / 1000} to {view.right_um / 1000}\n"
  text.add("outer {surface(view, setup.cap, '^')}\n")
  for row in 0..rows {
    depth_um = (2 * row + 1) * view.wall_um / (2 * rows)
    left_um = Face.left.truncated_offset_um(setup.outline, depth_um)
    right_um = Face.right.truncated_offset_um(setup.outline, depth_um)
    var line = "{(F64(depth_um) / 1000.0).to_fixed(1).pad_start(5)} "
    for column in 0..columns {
      metal: Char = if is_between(view, column, left_um, right_um) { '.' } else { ' ' }
      line.push_char(if spots[row * columns + column] is some(spot) { symbol(spot) } else { metal })
    }

    text.add("{line.trim_end()}\n")
  }

  text.add("inner {surface(view, setup.root, 'v')}\n")
  text.add("1-9 or # likely flaw   o weld shape   ~ probe noise   . weld   ^ cap   v root\n")
  if setup.spread_deg() is not none { text.add(": beam spread\n") }
  if not section.note().is_empty() { text.add("{section.note()}\n") }
  text
}

fn symbol(spot: Spot) -> Char {
  match spot.kind {
    :flaw => if spot.finding is some(it) and it < 9 { Char('1' + u8(it)) } else { '#' }
    :shape => 'o'
    :spread => ':'
    :probe => '~'
  }
}

fn surface(view: View, bead: Bead?, mark: Char) -> Text {
  var line = ""
  for column in 0..columns {
    is_bead = bead is some(it) and is_between(view, column, it.left_mm.units, it.right_mm.units)
    line.push_char(if is_bead { mark } else { '-' })
  }

  line
}

fn is_between(view: View, column: Int, left_um: Int, right_um: Int) -> Bool {
  from_left_um = F64((2 * column + 1) * view.width_um()) / F64(2 * columns)
  F64(left_um - view.left_um) <= from_left_um <= F64(right_um - view.left_um)
}
