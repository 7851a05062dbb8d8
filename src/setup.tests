const example: Str = embed "../examples/setup.json"

// Returns why the example is refused once `before` has been changed to `after`.
fn refusal(before: Str, after: Str) -> Text {
  _ = parse(example.replace(before, after)) catch e { return "{e}" }
  "accepted"
}

test "the example is read, with defaults for what it leaves out" {
  setup = parse(example)
  expect setup.wall_mm.units == 20_000
  expect setup.outline[1] == OutlinePoint { depth_mm: 18, left_mm: -1.5, right_mm: 1.5 }
  expect setup.tolerance_mm == 1
  expect not setup.one_side_is_enough
}

test "a number that's out of range is refused by name" {
  expect refusal(`"wall_mm": 20`, `"wall_mm": 0`).contains("wall_mm")
  expect refusal(`_deg": 60`, `_deg": 90`).contains("beam_angle_deg")
  expect refusal(`_deg": 60`, `_deg": "NaN"`).contains("beam_angle_deg")
  expect refusal("3240", "3.24").contains("velocity_m_s")
  expect refusal("16000", "0").contains("reference_curve[0].amplitude")
  expect refusal(`contact_percent": 60`, `contact_percent": 0`).contains("min_contact_percent")
}

test "a misspelled name is refused" {
  expect refusal("wedge_delay_us", "wedge_delay").contains("wedge_delay")
}

test "the outline has to run down through the whole wall" {
  expect refusal(`"depth_mm": 0`, `"depth_mm": 1`).contains("must start at depth 0")
  expect refusal(`"depth_mm": 20`, `"depth_mm": 19`).contains("must end at depth wall_mm")
  expect refusal(`"depth_mm": 18`, `"depth_mm": 20`).contains("must go ever deeper")
  expect refusal(`"left_mm": -12`, `"left_mm": 12.5`).contains("left_mm is to the right")
}

test "the reference curve has to be in order" {
  expect refusal(`"path_mm": 40`, `"path_mm": 10`).contains("must go ever farther")
}

test "a bead can't reach mid-wall" {
  expect refusal(`"height_mm": 2`, `"height_mm": 8.999`) == "accepted"
  expect refusal(`"height_mm": 2`, `"height_mm": 9`).contains("under half of wall_mm")
  expect refusal(`"height_mm": 1.5`, `"height_mm": 9`).contains("under half of wall_mm")
}

fn with_spread(value: Str) -> Text { `"beam_spread_deg": ` + "{value}, " + `"wall_mm"` }

test "the beam's spread may be left out, and is above 0 and at most 10" {
  expect parse(example).spread_deg() is none
  for (text, degrees) in [("0.0001", 0.0001), ("3", 3.0), ("10", 10.0)] {
    expect parse(example.replace(`"wall_mm"`, with_spread(text))).spread_deg() == degrees
  }

  for text in ["0", "-0.0", "-3", "10.0001", "1e999", "null", "true", "[3]", `"3"`, `"NaN"`] {
    expect refusal(`"wall_mm"`, with_spread(text)).contains("beam_spread_deg")
  }
}

fn with_joining(value: Str) -> Text { `"join_under_mm": ` + "{value}, " + `"wall_mm"` }

test "the limit for slivers may be left out, and is a whole number from 1 to 100" {
  expect parse(example).sliver_limit_mm() is none
  for mm in [1, 10, 100] {
    expect parse(example.replace(`"wall_mm"`, with_joining("{mm}"))).sliver_limit_mm() == mm
  }

  for text in ["0", "-3", "101", "2.5", "1e999", "null", "true", "[3]", `"3"`] {
    expect refusal(`"wall_mm"`, with_joining(text)).contains("join_under_mm")
  }
}
