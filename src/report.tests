import ./coverage { Status }
import ./fixtures { as_spread, example_setup, hit_at, spread_setup, totals_of }
import ./setup { OutlinePoint }
import ./tally { Totals }

fn last_words(text: Str) -> List<Text> {
  text.lines()[2..].map(line => copy line.words().last() else "")
}

test "every finding has a row, with its count" {
  hits = List.filled_by(90, i => List.filled(i + 1, hit_at(10 * i))).flat_map(it => it)
  expect last_words(findings_table(totals_of(example_setup(), hits).findings))
    == List.filled_by(90, i => "{i + 1}")
}

test "beam spread is counted, and is listed between weld shape and probe noise" {
  hits = [hit_at(0, zone: :wedge), hit_at(1, zone: :cap_bead), hit_at(2), as_spread(hit_at(500))]
    + List.filled(1233, as_spread(hit_at(3)))
  Totals { findings, section, .. } = totals_of(spread_setup(), hits)
  expect findings.map(it => it.kind()) == [:flaw, :shape, :spread, :spread, :probe]

  results = Results { shot_count: 1, sample_count: 1, findings, section, logs: [], stretches: [] }
  expect counts(spread_setup(), results)
    .ends_with("reference: 1,237\nPut down to beam spread: 1,234\n")
}

test "every stretch has a row, which only says clear if it is" {
  stretches = List.filled_by(1000, mm => {
    Stretch { from_mm: mm, to_mm: mm + 1, status: Status.all[mm % Status.all.size] }
  })

  rows = stretches_table(stretches).lines()[2..].map(row => row.words().list().join(" "))
  expect rows == stretches.map(it => "{it.from_mm} {it.to_mm} {it.status.title}")
  for i, row in rows {
    expect row.lower_ascii().contains("clear") == (stretches[i].status is :clear)
  }
}

// Bits 0 to 4 are the left face's points, from the outer surface in, and bit 10 is the root.
test "points that were never reached are listed by side, then by face, with the root last" {
  reached = Reached { from_left: 0b0_11100_01111, from_right: 0b1_10110_11111 }
  expect never_reached(example_setup(), reached) == """
    Never reached from the left: the left face at 18.0 mm deep.
    Never reached from the left: the right face at 2.0, 6.0 mm deep.
    Never reached from the left: the root.
    Never reached from the right: the right face at 2.0, 14.0 mm deep.

    """
  expect never_reached(Setup { ..example_setup(), one_side_is_enough: true }, reached)
    == "Never reached from either side: the right face at 2.0 mm deep.\n"
}

// The depths are 1.25 and 3.75 mm, and then just under those.
test "a check point's depth is rounded half up, and only once" {
  (wall_um, depths) = each((5000, "1.3, 3.8"), (4999, "1.2, 3.7"))
  outline =
    [0, wall_um].map(um => OutlinePoint { depth_mm: Mm.units(um), left_mm: -1, right_mm: 1 })
  setup = Setup { ..example_setup(), wall_mm: Mm.units(wall_um), outline, cap: none, root: none }
  expect never_reached(setup, Reached { from_left: 0b1_11_11, from_right: 0b1_11_00 })
    == "Never reached from the right: the left face at {depths} mm deep.\n"
}
