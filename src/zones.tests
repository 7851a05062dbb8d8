import sim
import ./beam { Probe, lanes }
import ./fixtures { any_between, any_setup, any_shot, example_setup, example_shot }
import ./plain
import ./scan { Shot }
import ./setup { Mm, OutlinePoint }

fn zone_of(setup: Setup, shot: Shot, sample: Int) -> Zone {
  row = Probe(setup).beam(shot).fold([u16(sample); lanes])
  Zone.from_code(ZoneMap(setup, shot.facing).label(row)[0])
}

// The zone of an echo from `offset` mm, after the beam has dropped and climbed `down` mm in all.
fn zone_at(setup: Setup, facing: Facing, down: F64, offset: F64) -> Zone {
  angle = setup.beam_angle_deg.to_radians()
  probe = offset - F64(facing.sign) * down * angle.tan()
  shot = Shot {
    ..example_shot(),
    facing,
    probe_um: (probe * 1000.0).to_int_clamped(),
    start_ps: 5_000_000 + (2.0 * down / angle.cos() / 3.24 * 1e6).to_int_clamped(),
  }

  zone_of(setup, shot, 0)
}

// At a depth of 6 mm, the fusion faces are 8.5 mm from the centerline.
test "the zones across mid-wall, on each leg and from each side" {
  setup = example_setup()
  facing = each(Facing.all)
  down = each(6.0, 34.0, 46.0)
  side = each(-1.0, 1.0)
  expect [0.0, 7.4, 7.6, 9.4, 9.6, 11.4, 11.6].map(x => zone_at(setup, facing, down, side * x))
    == [:weld_body, :weld_body, :fusion_face, :fusion_face, :heat_affected, :heat_affected, :parent]
}

test "only the far side of the root, around the bounce, is its bead" {
  setup = example_setup()
  facing = each(Facing.all)
  far = F64(facing.sign)
  expect [-1.5, 0.0, 0.9, 1.1, 4.9, 5.1].map(x => zone_at(setup, facing, 20.5, far * x).kind)
    == [:flaw, :flaw, :flaw, :shape, :shape, :flaw]
  expect [18.9, 19.1, 22.4, 22.6].map(down => zone_at(setup, facing, down, far * 3.0))
    == [:heat_affected, :root_bead, :root_bead, :heat_affected]
}

test "the cap's bead is only reached after a bounce" {
  setup = example_setup()
  expect zone_at(setup, :right, 41.0, 8.0) == :cap_bead
  expect zone_at(setup, :right, 41.0, -8.0) == :weld_body
  expect zone_at(setup, :right, 1.0, 8.0) == :weld_body
}

test "a weld that's ground flush has no shape to excuse an echo" {
  setup = Setup { ..example_setup(), cap: none, root: none }
  expect zone_at(setup, :right, 20.0, 2.0) == :fusion_face
  expect zone_at(setup, :right, 40.0, 8.0) == :weld_body
}

test "a bead with no height is flush too" {
  setup = Setup {
    ..example_setup(),
    cap: Bead { left_mm: -13, right_mm: 13, height_mm: 0 },
    root: Bead { left_mm: -4, right_mm: 4, height_mm: 0 },
  }

  expect zone_at(setup, :right, 19.5, 2.0) == :fusion_face
  expect zone_at(setup, :right, 40.5, 8.0) == :weld_body
}

// The echo is 2.9 mm after the bounce, so that was 8 mm before it, and 4.7 mm short of the root.
test "an echo isn't the root's if the beam bounced before it got there" {
  setup = Setup {
    ..example_setup(),
    beam_angle_deg: 70.0,
    root: Bead { left_mm: -2, right_mm: 2, height_mm: 2 },
  }

  facing = each(Facing.all)
  expect zone_at(setup, facing, 22.9, 1.3 * F64(facing.sign)) == :fusion_face
  expect zone_at(setup, facing, 21.0, 1.3 * F64(facing.sign)) == :root_bead
}

test "an echo from before the sound enters the steel is in the wedge" {
  shot = Shot { ..example_shot(), start_ps: 0 }
  expect zone_of(example_setup(), shot, 99) == :wedge
  expect zone_of(example_setup(), shot, 101) == :parent
}

// The face moves 1.2 mm for each micrometer of depth, and this echo's depth of 10.0064 mm rounds to
// a place where the face is 2.4 mm away.
test "beside a face that's almost flat, the zone is that of the depth as it's reported" {
  setup = Setup {
    ..example_setup(),
    outline: [
      OutlinePoint { depth_mm: 0, left_mm: -30, right_mm: 0 },
      OutlinePoint { depth_mm: 10, left_mm: -30, right_mm: 0 },
      OutlinePoint { depth_mm: 10.025, left_mm: 0, right_mm: 0 },
      OutlinePoint { depth_mm: 20, left_mm: 0, right_mm: 0 },
    ],
    heat_affected_mm: 2.5,
  }

  expect zone_at(setup, :right, 10.0064, -25.2) == :heat_affected
  expect zone_at(setup, :right, 10.0066, -25.2) == :parent
}

test "zones match the plain version's" (is_extreme: Bool) {
  setup = any_setup(is_extreme)
  shot = any_shot(is_extreme, max_samples: 65_535)
  for _ in 0..10 {
    sample = any_between(0, shot.sample_count - 1)
    expect plain.nearby_zones(setup, shot, sample).has(zone_of(setup, shot, sample))
  }
}

// This is about the harm, so it doesn't use the rule. A flaw can be lost in a bead's echo from one
// side of the weld, but then the probe on the other side has to call it a flaw.
test "no place is excused from both sides, or in mid-wall" (down: u8, across: u8) {
  setup = example_setup()
  down_mm = 0.1 + F64(down) / 4.0
  offset_mm = F64(across) / 8.0 - 16.0
  kinds = Facing.all.map(facing => zone_at(setup, facing, down_mm, offset_mm).kind)
  expect kinds.has(:flaw)
  if 3.0 < down_mm.floor_mod(20.0) < 17.0 { expect kinds == [:flaw, :flaw] }
}

// This follows the beam to where it meets a surface, and then on to the echo. It's about the harm
// too, so it leaves out echoes that are near enough to a bead's limits to be given the tolerance.
test "an echo from past a surface is the weld's shape only if the beam went into a bead there" (
  facing: Facing,
) {
  for _ in 0..10 {
    (left_um, right_um) = (any_between(-6000, -500), any_between(500, 6000))
    height_um = any_between(0, 4000)
    bead = Bead {
      left_mm: Mm.units(left_um),
      right_mm: Mm.units(right_um),
      height_mm: Mm.units(height_um),
    }

    angle = F64(any_between(35, 80))
    setup = Setup { ..example_setup(), beam_angle_deg: angle, cap: bead, root: bead }
    surface = sim.one_of([20.0, 40.0, 60.0])
    (left, right) = (F64(bead.left_mm), F64(bead.right_mm))
    meets = F64(Sim.below(24_000)) / 1000.0 - 12.0
    past = F64(Sim.below(5000)) / 1000.0
    offset = meets + F64(facing.sign) * past * angle.to_radians().tan()
    kind = zone_at(setup, facing, surface + past, offset).kind

    if height_um == 0 or not left - 1.01 < meets < right + 1.01 { expect kind == :flaw }

    is_on_far_side = F64(facing.sign) * (offset - (left + right) / 2.0) > 1.01
    is_in_bead = left < meets < right and left < offset < right and past < F64(bead.height_mm)
    if is_in_bead and is_on_far_side { expect kind == :shape }
  }
}
