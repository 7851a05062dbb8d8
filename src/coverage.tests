import ./fixtures { example_shot, small_setup }
import ./scan { Facing, Shot }
import ./setup { Mm }

// It sweeps all eleven of the example's check points.
const quiet = Outcome { points: 0b1_11111_11111, saw_flaw: false }

fn shot_at(around_um: Int, facing: Facing = :right, contact_percent: Int = 90) -> Shot {
  Shot { ..example_shot(), around_um, facing, contact_percent }
}

fn fully_scanned() -> Coverage {
  var coverage = Coverage(small_setup())
  for facing in Facing.all {
    for step in 0..5 {
      coverage.record(small_setup(), Visit(shot_at(4000 * step, facing), quiet))
    }
  }

  coverage
}

fn Coverage.summary(self, one_side_is_enough: Bool = false) -> Text {
  @stretches(one_side_is_enough).map(it => "{it.from_mm}-{it.to_mm} {it.status.name}").join(", ")
}

expect Coverage(small_setup()).summary() == "0-20 not_examined"
expect fully_scanned().summary() == "0-20 clear"

test "one side is only enough if the setup says so" {
  var coverage = Coverage(small_setup())
  coverage.record(small_setup(), Visit(shot_at(10_000, each(Facing.all)), quiet))
  expect coverage.summary() == "0-20 not_examined"
  expect coverage.summary(true) == "0-8 not_examined, 8-12 clear, 12-20 not_examined"
}

test "strips that meet leave no gap, but a micrometer between them does" {
  width_um = each(4000, 4001)
  setup = Setup { ..small_setup(), beam_width_mm: Mm.units(width_um) }
  gap_um = each(0, 1)
  var coverage = Coverage(setup)
  for around_um in [4300, 4300 + width_um + gap_um] {
    coverage.record(setup, Visit(shot_at(around_um), quiet))
  }

  middle = if gap_um == 0 { "3-10 clear" } else { "3-6 clear, 6-7 not_examined, 7-10 clear" }
  expect coverage.summary(true) == "0-3 not_examined, {middle}, 10-20 not_examined"
}

test "a shot that misses the weld clears nothing" {
  var coverage = Coverage(small_setup())
  coverage.record(small_setup(), Visit(shot_at(10_000), Outcome { ..quiet, points: 0 }))
  expect coverage.summary(true) == "0-20 not_examined"
}

test "each check point needs strips all along a millimeter, which may be from either side" {
  point = each(0..11)
  var coverage = Coverage(small_setup())
  (just_it, the_rest) = (
    Outcome { ..quiet, points: 1 << point },
    Outcome { ..quiet, points: quiet.points ^ (1 << point) },
  )
  for facing in Facing.all {
    for around_um in [6000, 10_000] {
      coverage.record(small_setup(), Visit(shot_at(around_um, facing), the_rest))
    }
  }

  coverage.record(small_setup(), Visit(shot_at(4500, :left), just_it))
  coverage.record(small_setup(), Visit(shot_at(8500, :right), just_it))
  expect coverage.summary() == "0-20 not_examined"
  expect coverage.summary(true) == "0-4 not_examined, 4-10 clear, 10-20 not_examined"
}

test "contact at the minimum is good, and below it spoils the strip, even across the datum" {
  var coverage = fully_scanned()
  coverage.record(small_setup(), Visit(shot_at(10_000, contact_percent: 60), quiet))
  coverage.record(small_setup(), Visit(shot_at(100, contact_percent: 59), quiet))
  coverage.record(small_setup(), Visit(shot_at(100), quiet))
  expect coverage.summary() == "0-3 poor_contact, 3-18 clear, 18-20 poor_contact"
}

test "a flaw and poor contact don't hide each other" {
  var coverage = fully_scanned()
  coverage.record(small_setup(), Visit(shot_at(5000), Outcome { ..quiet, saw_flaw: true }))
  coverage.record(small_setup(), Visit(shot_at(8000, contact_percent: 0), quiet))
  expect coverage.summary()
    == "0-3 clear, 3-6 suspect, 6-7 suspect_and_poor_contact, 7-10 poor_contact, 10-20 clear"
}

type Place = Int where 0 <= it < 200   // in tenths of a millimeter
type Width = Int where 5 <= it <= 150  // in fifths of a millimeter
type Quality = good | poor | flawed | missed

fn apart_um(a_um: Int, b_um: Int) -> Int { min((a_um - b_um).abs(), 20_000 - (a_um - b_um).abs()) }

test "each millimeter's status follows from the shots near it" (
  shots: List<(Place, Facing, Quality)>,
  width: Width,
  one_side_is_enough: Bool,
) {
  setup = Setup { ..small_setup(), beam_width_mm: Mm.units(200 * width) }
  var coverage = Coverage(setup)
  for (place, facing, quality) in shots {
    shot = shot_at(100 * place, facing, if quality is :poor { 10 } else { 90 })
    points: PointSet = if quality is :missed { 0 } else { (1 << check_points.count(setup)) - 1 }
    outcome = Outcome { points, saw_flaw: quality is :flawed }
    coverage.record(setup, Visit(shot, outcome))
  }

  stretches = coverage.stretches(one_side_is_enough)
  for mm in 0..20 {
    touching = shots.filter(it => apart_um(100 * it.0, 1000 * mm + 500) < 100 * width + 500)
    is_examined = List.filled_by(10, tenth => 1000 * mm + 100 * tenth + 50).all(um => {
      covering = shots.filter(it => apart_um(100 * it.0, um) < 100 * width)
      sides = Facing.all.count(facing => covering.any(it => it.1 == facing and it.2 is :good))
      sides >= if one_side_is_enough { 1 } else { 2 }
    })

    expected: Status = match (
      touching.any(it => it.2 is :flawed),
      touching.any(it => it.2 is :poor),
    ) {
      (true, true) => :suspect_and_poor_contact
      (true, false) => :suspect
      (false, true) => :poor_contact
      (false, false) => if is_examined { :clear } else { :not_examined }
    }

    expect stretches.filter(it => it.from_mm <= mm < it.to_mm).map(it => it.status) == [expected]
  }
}
