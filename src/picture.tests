import ./coverage { Stretch }
import ./fixtures { any_setup, example_setup, hit_at, totals_of }
import ./locate { Hit }
import ./tally { Totals }

fn picture_of(setup: Setup, take hits: List<Hit>, take stretches: List<Stretch> = []) -> Text {
  Totals { findings, section, .. } = totals_of(setup, hits)
  svg(setup, Results { shot_count: 1, sample_count: 1, findings, section, logs: [], stretches })
}

expect ticks(-26, 26, 840.0) == [-25, -20, -15, -10, -5, 0, 5, 10, 15, 20, 25]
expect ticks(0, 1000, 200.0) == [0, 500, 1000]
expect ticks(0, 1, 0.5) == [0]

// The example's 52 mm fill 840 pixels, so the centerline is at x = 480, and mid-wall at y = 263.8.
test "a flaw is drawn and numbered where it is" {
  image = picture_of(example_setup(), [hit_at(0, depth: 10, offset: 0)])
  expect image.contains(`<rect x="480.0" y="260.9" width="3.0" height="3.0" fill="#d7191c"`)
  expect image.contains(`<text x="480.0" y="257.8" text-anchor="middle">1<`)
}

test "a short warning isn't painted over" {
  stretches: List<Stretch> = [
    Stretch { from_mm: 0, to_mm: 1, status: :poor_contact },
    Stretch { from_mm: 1, to_mm: 1000, status: :clear },
  ]
  (_, after_clear) = picture_of(example_setup(), [], stretches).cut_text(`fill="#a6d96a"`)
  expect after_clear is some(rest) and rest.contains(`width="2.0" height="26.0" fill="#fdae61"`)
}

test "a short suspect stretch isn't painted over by the next warning" {
  stretches: List<Stretch> = [
    Stretch { from_mm: 0, to_mm: 1, status: :suspect },
    Stretch { from_mm: 1, to_mm: 1000, status: :not_examined },
  ]
  (_, after_gray) = picture_of(example_setup(), [], stretches).cut_text(`fill="#555555"`)
  expect after_gray is some(rest) and rest.contains(`width="2.0" height="26.0" fill="#d7191c"`)
}

test "no two statuses or kinds have the same color" {
  expect Set.of(Status.all.map(status => "{status_color(status)}")).size == Status.all.size
  expect Set.of(Kind.all.map(kind => "{kind_color(kind)}")).size == Kind.all.size
}

test "any weld can be drawn" (is_extreme: Bool) {
  image = picture_of(any_setup(is_extreme), [hit_at(0, 1, 0), hit_at(0, 1, 9000)])
  expect not image.contains("NaN") and not image.contains("Infinity")
  expect image.contains("Too far from the weld to draw: 1 sample.")
}
