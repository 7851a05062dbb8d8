import sim
import ./fixtures { any_between, as_columns, hit_at }
import ./locate { Hit }
import ./model
import ./spread { Ray }

fn lines_of(finding: Size, hits: [Hit], names_beads: Bool = false) -> Text {
  var lines = Lines(names_beads)
  lines.add(finding + 1, as_columns(hits))
  lines.bytes().utf8_lossy()
}

// Draws a number up to `most`, with any count of digits.
fn any_up_to(most: Int) -> Int { min(any_between(0, Int(10).pow(Sim.below(11))), most) }

test "the longest line" {
  hit = Hit {
    shot: u32.max_value(),
    sample: u16.max_value(),
    zone: :heat_affected,
    kind: :flaw,
    around_um: 999_999_999,
    depth_um: 1_000_000,
    offset_um: -19_500_000,
    strength: 6_553_500.0,
  }

  line = "4294967296,4294967295,65535,999999.999,1000.000,-19500.000,6553500.0,heat_affected\n"
  expect lines_of(u32.max_value(), [hit, hit]) == line + line

  var lines = Lines(names_beads: true)
  ray = Ray { around_um: 0, entry_um: 0, path_um: 0.0, strength: 0.0 }
  lines.add_spread(1 << 32, hit, BeadSample { shot: u32.max_value(), sample: u16.max_value(), ray })
  expect lines.bytes() == line.replace("\n", ",4294967295,65535\n").bytes
}

test "a strength that's halfway between tenths rounds up, and one just under doesn't" {
  strength =
    each(F32(0.25), F32(50.75), F32(9999.95), F32(9999.94), F32(0.15), F32(50.75).nextafter(0.0))
  hit = Hit { ..hit_at(0), strength }
  expect lines_of(0, [hit]) == model.csv_line(0, hit)
}

test "lines are what plain formatting gives" (is_extreme: Bool, names_beads: Bool) {
  finding = any_up_to(u32.max_value())
  first = Hit {
    ..hit_at(0),
    shot: u32(any_up_to(u32.max_value())),
    around_um: u32(any_up_to(999_999_999)),
  }

  hits = List.filled_by(any_between(1, 20), _ => Hit {
    ..first,
    sample: u16(any_up_to(u16.max_value())),
    zone: sim.one_of(Zone.all),
    depth_um: u32(any_up_to(1_000_000)),
    offset_um: i32(
      any_up_to(if is_extreme { 19_500_000 } else { 9_999_999 }) * sim.one_of([-1, 1])
    ),
    strength: F32(any_up_to(if is_extreme { 655_350_000 } else { 999_994 })) / 100.0,
  })

  ending = if names_beads { ",," } else { "" }
  expect lines_of(finding, hits, names_beads)
    == hits.map(hit => model.csv_line(finding, hit, ending)).join("")
}

test "four digits are right for every number" {
  for n in 0..10_000 {
    expect four_digits(u32(n)) == n.zero_pad(4).bytes.load_le32(0)
  }
}
