import ./fixtures { any_between, any_setup, example_setup }
import ./plain
import ./setup { Mm, OutlinePoint }

fn with_beam(setup: Setup, width_um: Int) -> Setup {
  Setup { ..setup, beam_width_mm: Mm.units(width_um) }
}

test "the example's points, worked by hand" {
  points = all(example_setup())
  expect points[..5].all(it => it.face == Face.left)
  expect points[5..10].all(it => it.face == Face.right)
  expect points[..5].map(it => (it.depth_um, it.offset_um))
    == [(2000, -10_833), (6000, -8500), (10_000, -6167), (14_000, -3833), (18_000, -1500)]
  expect points[5..10].map(it => (it.depth_um, -it.offset_um))
    == points[..5].map(it => (it.depth_um, it.offset_um))
  expect points[10..] == [CheckPoint { face: none, depth_um: 20_000, offset_um: 0 }]
}

test "there are as few layers as the beam allows, and at most 16" {
  widths_um = [1_000_000, 20_000, 19_999, 4000, 3999, 1334, 1333, 1000]
  expect widths_um.map(width => layer_count(with_beam(example_setup(), width)))
    == [1, 1, 2, 5, 6, 15, 16, 16]
}

// The middle of the first of three layers is a third of a micrometer into the ledge.
test "a point on a face that's almost flat is at its exact depth" {
  outline = [(0, 40), (3333, 40), (3334, 10), (20_000, 10)].map(((depth_um, right_mm)) => {
    OutlinePoint { depth_mm: Mm.units(depth_um), left_mm: 0, right_mm: Mm.units(1000 * right_mm) }
  })

  expect all(with_beam(Setup { ..example_setup(), outline }, 7000))[3].offset_um == 30_000
}

test "the points are the plain version's" (is_extreme: Bool) {
  setup =
    with_beam(any_setup(is_extreme), any_between(1000, if is_extreme { 1_000_000 } else { 9000 }))
  (points, expected) = (all(setup), plain.check_points(setup))
  expect points.size == expected.size
  for i, (depth_mm, offset_mm) in expected {
    expect (F64(points[i].depth_um) / 1000.0).is_near(depth_mm, 0.001)
    expect (F64(points[i].offset_um) / 1000.0).is_near(offset_mm, 0.001)
  }
}
