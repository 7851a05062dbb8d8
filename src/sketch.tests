import ./fixtures { any_setup, as_spread, example_setup, hit_at, spread_setup, totals_of }
import ./locate { Hit }

fn sketch_of(take hits: List<Hit>) -> Text {
  draw(example_setup(), totals_of(example_setup(), hits).section)
}

// The example's view is 52 mm wide, so its centerline begins column 36, after a margin of 6.
test "hits on either surface are in the first and last rows" {
  lines = sketch_of([hit_at(0, depth: 0), hit_at(0, depth: 20)]).lines().map(line => copy line)
  expect lines[2].starts_with("  0.8") and lines[2][6 + 36] == '1'
  expect lines[14].starts_with(" 19.2") and lines[14][6 + 36] == '2'
}

test "a flaw is drawn over a stronger echo from a bead" {
  bead = Hit { ..hit_at(0, zone: :root_bead), strength: 900.0 }
  expect sketch_of([bead]).contains(".o.")
  expect sketch_of([bead, hit_at(500)]).contains(".1.")
}

test "beam spread is drawn under a flaw or a bead, and over probe noise" {
  spread = as_spread(Hit { ..hit_at(500), strength: 99.0 })
  expect sketch_of([spread, hit_at(0)]).contains(".1.")
  expect sketch_of([spread, hit_at(0, zone: :root_bead)]).contains(".o.")
  expect sketch_of([spread, hit_at(0, zone: :wedge)]).contains(".:.")
}

test "beam spread is only in the legend if the setup has it" {
  section = totals_of(spread_setup(), [hit_at(0, offset: 26)]).section
  expect draw(spread_setup(), section).contains("v root\n: beam spread\nToo far")
  expect not draw(example_setup(), section).contains("spread")
}

test "of two flaws in one cell, the stronger is drawn" {
  expect sketch_of([hit_at(0), Hit { ..hit_at(500), strength: 61.0 }]).contains(".2.")
}

test "a flaw past the ninth has no digit" {
  expect sketch_of(List.filled_by(10, i => hit_at(10 * i, offset: i - 5))).contains("9#")
}

test "hits that are out of view are counted" {
  expect not sketch_of([hit_at(0, offset: -26), hit_at(0, offset: 25)]).contains("Too far")
  expect sketch_of([hit_at(0, offset: -27), hit_at(0, offset: 26)])
    .ends_with("Too far from the weld to draw: 2 samples.\n")
}

test "any weld fits a terminal" (is_extreme: Bool) {
  setup = any_setup(is_extreme)
  sketch = draw(setup, totals_of(setup, []).section)
  expect sketch.lines().size <= 24 and sketch.lines().all(line => line.size <= 80)
}
