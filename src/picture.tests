import ./coverage { Stretch }
import ./fixtures {
  any_between, any_setup, as_spread, example_setup, hit_at, spread_setup, totals_of,
}
import ./locate { Hit }
import ./tally { Totals }

fn picture_of(setup: Setup, take hits: List<Hit>, take stretches: List<Stretch> = []) -> Text {
  Totals { findings, section, .. } = totals_of(setup, hits)
  svg(setup, Results { shot_count: 1, sample_count: 1, findings, section, logs: [], stretches })
}

expect ticks(-26, 26, 840.0) == [-25, -20, -15, -10, -5, 0, 5, 10, 15, 20, 25]
expect ticks(0, 1000, 200.0) == [0, 500, 1000]
expect ticks(0, 1, 0.5) == [0]

// The example's 52 mm fill 840 pixels, so the centerline is at x = 480, and mid-wall at y = 263.8.
test "a flaw is drawn and numbered where it is" {
  image = picture_of(example_setup(), [hit_at(0, depth: 10, offset: 0)])
  expect image.contains(`<rect x="480.0" y="260.9" width="3.0" height="3.0" fill="#d7191c"`)
  expect image.contains(`<text x="480.0" y="257.8" text-anchor="middle">1<`)
}

test "beam spread has its own color, and is only in the legend if the setup has it" {
  image = picture_of(spread_setup(), [as_spread(hit_at(0, depth: 10, offset: 0))])
  expect image.contains(`<rect x="480.0" y="260.9" width="3.0" height="3.0" fill="#56b4e9"`)
  expect image.contains(`height="12.0" fill="#56b4e9"`) and image.contains(">beam spread<")
  expect not image.contains(`text-anchor="middle">1<`)
  expect not picture_of(example_setup(), []).contains("spread")
}

test "a short warning isn't painted over" {
  stretches: List<Stretch> = [
    Stretch { from_mm: 0, to_mm: 1, status: :poor_contact },
    Stretch { from_mm: 1, to_mm: 1000, status: :clear },
  ]
  (_, after_clear) = picture_of(example_setup(), [], stretches).cut_text(`fill="#a6d96a"`)
  expect after_clear is some(rest) and rest.contains(`width="2.0" height="26.0" fill="#fdae61"`)
}

test "a short suspect stretch isn't painted over by the next warning" {
  stretches: List<Stretch> = [
    Stretch { from_mm: 0, to_mm: 1, status: :suspect },
    Stretch { from_mm: 1, to_mm: 1000, status: :not_examined },
  ]
  (_, after_gray) = picture_of(example_setup(), [], stretches).cut_text(`fill="#555555"`)
  expect after_gray is some(rest) and rest.contains(`width="2.0" height="26.0" fill="#d7191c"`)
}

// Returns where each of the band's rectangles begins and ends, and its status, as they're painted.
fn band_of(image: Str) -> List<(F64, F64, Status)> {
  image.lines().filter(line => line.contains(`height="26.0"`)).map(line => {
    [_, x, _, _, _, width, _, _, _, color, _] = line.split('"').list() else panic("it's a rect")
    (some(from), some(size)) = (x.to_float(), width.to_float()) else panic("they're numbers")
    status = Status.all.first_where(it => status_color(it) == color) else panic("it's a status")
    (from, from + size, status)
  })
}

test "each warning has 2 pixels, in its own color or a graver one's" (statuses: [Status; 10]) {
  by_gravity: List<Status> = [
    :clear,
    :not_examined,
    :poor_contact,
    :suspect,
    :suspect_and_poor_contact,
  ]
  var stretches = List<Stretch>()
  for status in statuses {
    from_mm = stretches.last()?.to_mm else 0
    to_mm = from_mm + any_between(1, 6)
    stretches.push(Stretch { from_mm, to_mm, status })
  }

  band = band_of(picture_of(example_setup(), [], stretches))
  for stretch in stretches {
    for pixels in [0.2, 1.0, 1.8] {
      x = 60.0 + 0.84 * F64(stretch.from_mm) + pixels
      (_, _, shown) = band.last_where(it => it.0 <= x < it.1) else panic("it's painted")
      expect (by_gravity.find(shown) else 0) >= (by_gravity.find(stretch.status) else 0)
    }
  }
}

test "no two statuses or kinds have the same color" {
  expect Set.of(Status.all.map(status => "{status_color(status)}")).size == Status.all.size
  expect Set.of(Kind.all.map(kind => "{kind_color(kind)}")).size == Kind.all.size
}

test "any weld can be drawn" (is_extreme: Bool) {
  image = picture_of(any_setup(is_extreme), [hit_at(0, 1, 0), hit_at(0, 1, 9000)])
  expect not image.contains("NaN") and not image.contains("Infinity")
  expect image.contains("Too far from the weld to draw: 1 sample.")
}
