// Keeps track of what's known about each millimeter around the pipe. A shot stands for a strip
// that's as wide as the beam and centered on the probe.
import masks
import ./check_points
import ./reach { PointSet }
import ./scan { Facing, Shot }
import ./setup { Setup }

pub table Status           | title: Str {
  clear                    | "clear"
  suspect                  | "SUSPECT"
  suspect_and_poor_contact | "SUSPECT, and poor contact"
  poor_contact             | "POOR CONTACT"
  not_examined             | "NOT EXAMINED"
}

// From the start of millimeter `from_mm` up to the start of `to_mm`.
pub data Stretch { from_mm: Int, to_mm: Int, status: Status }

pub fn Stretch.length_mm(self) -> Int { @to_mm - @from_mm }

// What a shot's samples showed. It only reaches its `points` if its contact was good.
pub data Outcome { points: PointSet, saw_flaw: Bool }

// All that coverage needs to know about a shot.
pub data Visit { around_um: u32, facing: Facing, contact_percent: u8, outcome: Outcome }

pub fn Visit.new(shot: Shot, outcome: Outcome) -> Visit {
  claim result.around_um == shot.around_um and result.contact_percent == shot.contact_percent
  claim result.facing == shot.facing and result.outcome == outcome

  Visit {
    around_um: u32(shot.around_um),
    facing: shot.facing,
    contact_percent: u8(shot.contact_percent),
    outcome,
  }
}

// The check points that some shot reached, anywhere around the pipe.
pub data Reached { from_left: PointSet = 0, from_right: PointSet = 0 }

pub fn Reached.add(edit self, setup: Setup, visit: Visit) {
  claim every facing: Facing {
    every point in 0..64 {
      @has(facing, point) == ((old self).has(facing, point) or visit.reaches(setup, facing, point))
    }
  }

  if visit.contact_percent < setup.min_contact_percent { return }
  edit points = if visit.facing is :right { @from_left } else { @from_right }
  points |= visit.outcome.points
}

// A probe that faces right is left of the centerline, if it reaches anything.
pub spec fn Reached.has(self, facing: Facing, point: Int) -> Bool {
  has_bit(if facing is :right { @from_left } else { @from_right }, point)
}

pub spec fn Visit.reaches(self, setup: Setup, facing: Facing, point: Int) -> Bool {
  @contact_percent >= setup.min_contact_percent
    and @facing == facing
    and has_bit(@outcome.points, point)
}

pub spec fn Reached.follows_from(self, setup: Setup, visits: [Visit]) -> Bool {
  every facing: Facing {
    every point in 0..64 {
      @has(facing, point) == any visit in visits { visit.reaches(setup, facing, point) }
    }
  }
}

type UmInMm = u16 where it <= 1000

// The part of a millimeter that no shot has examined. A strip is at least a millimeter wide, so it
// can only take away from an end.
pub data Gap { from_um: UmInMm = 0, to_um: UmInMm = 1000 }

fn Gap.is_closed(self) -> Bool { @from_um >= @to_um }

fn Gap.overlap(self, other: Gap) -> Gap {
  Gap { from_um: max(@from_um, other.from_um), to_um: min(@to_um, other.to_um) }
}

// Takes away a strip that touches the millimeter, and is measured from its start.
fn Gap.narrow(edit self, from_um: Int, to_um: Int) {
  proved require from_um < 1000 and to_um > 0 and to_um - from_um >= 1000

  claim every um in 0..1000 {
    @has(um) == ((old self).has(um) and not from_um <= um < to_um)
  }

  if from_um <= 0 {
    @from_um = max(@from_um, u16(min(to_um, 1000)))
  } else {
    @to_um = min(@to_um, u16(from_um))
  }
}

// What's left to examine of one check point, in one millimeter.
pub data Gaps { facing_left: Gap = Gap {}, facing_right: Gap = Gap {} }

// `unseen` has an item for each check point.
pub data Marks { has_flaw: Bool = false, has_poor_contact: Bool = false, unseen: List<Gaps> }

pub type Coverage { pub readonly marks: List<Marks> } where marks.size > 0

pub fn Coverage.new(setup: Setup) -> Coverage {
  claim result.fits(setup)
  claim result.follows_from(setup, [])

  unmarked = Marks { unseen: List.filled(check_points.count(setup), Gaps {}) }
  Coverage { marks: List.filled(setup.circumference_mm, unmarked) }
}

pub spec fn Coverage.fits(self, setup: Setup) -> Bool {
  @marks.size == setup.circumference_mm
    and every marks in @marks { marks.unseen.size == check_points.count(setup) }
}

// A warning covers every millimeter that the strip touches. But only the part that's in the strip
// counts as seen.
pub fn Coverage.record(edit self, setup: Setup, visit: Visit) {
  proved require @fits(setup)

  claim @fits(setup)
  claim @has_warnings_of(setup, visit)

  // No later shot takes a warning away.
  claim every mm, before in old @marks { keeps_warnings(before, @marks[mm]) }

  // Nothing else sets a mark, or takes one away.
  claim every mm, before in old @marks {
    every mark: Mark {
      @marks[mm].has(mark) == (before.has(mark) or visit.sets(setup, mark, mm))
    }
  }

  from_um = Int(visit.around_um) - setup.beam_width_mm.units / 2
  to_um = from_um + setup.beam_width_mm.units
  is_poor = visit.contact_percent < setup.min_contact_percent

  for mm in from_um.floor_div(1000)..to_um.ceil_div(1000) {
    invariant every at, before in old @marks {
      every mark: Mark {
        @marks[at].has(mark)
          == (before.has(mark) or any done in strip_start(setup, visit.around_um)..mm {
            done.floor_mod(@marks.size) == at and visit.earns(setup, mark, done)
          })
      }
    }

    edit marks = @marks[mm.floor_mod(@marks.size)]
    if is_poor { marks.has_poor_contact = true }
    if visit.outcome.saw_flaw { marks.has_flaw = true }
    if not is_poor {
      marks.see(visit.facing, visit.outcome.points, from_um - 1000 * mm, to_um - 1000 * mm)
    }
  }
}

// Takes a strip away from the gaps of these check points.
fn Marks.see(edit self, facing: Facing, points: PointSet, from_um: Int, to_um: Int) {
  proved require from_um < 1000 and to_um > 0 and to_um - from_um >= 1000

  claim @unseen.size == old @unseen.size
  claim every mark: Mark {
    @has(mark)
      == ((old self).has(mark)
        or mark is :seen(side, point, um)
          and side == facing
          and has_bit(points, point)
          and 0 <= um < 1000
          and from_um <= um < to_um)
  }

  var rest = points
  while rest != 0 {
    invariant every point in 0..64 {
      if has_bit(rest, point) { has_bit(points, point) }
    }

    invariant every mark: Mark {
      @has(mark)
        == ((old self).has(mark)
          or mark is :seen(side, point, um)
            and side == facing
            and has_bit(points, point)
            and not has_bit(rest, point)
            and 0 <= um < 1000
            and from_um <= um < to_um)
    }

    edit gaps = @unseen[masks.first_set_bit(rest)]
    edit gap = if facing is :left { gaps.facing_left } else { gaps.facing_right }
    gap.narrow(from_um, to_um)
    rest = masks.clear_first_set_bit(rest)
  }
}

// The millimeters that a shot's strip touches. They run on past either end, across the datum.
pub spec fn strip_start(setup: Setup, around_um: Int) -> Int {
  (around_um - setup.beam_width_mm.units / 2).floor_div(1000)
}

pub spec fn strip_end(setup: Setup, around_um: Int) -> Int {
  (around_um + setup.beam_width_mm.units.ceil_div(2)).ceil_div(1000)
}

// Each check point is seen by itself, and so is each of a millimeter's micrometers.
pub spec type Mark = flaw | poor_contact | seen(facing: Facing, point: Int, um: Int)

spec fn Gap.has(self, um: Int) -> Bool { @from_um <= um < @to_um }

pub spec fn Marks.has(self, mark: Mark) -> Bool {
  match mark {
    :flaw => @has_flaw
    :poor_contact => @has_poor_contact
    :seen(facing, point, um) => @unseen.get(point) is some(gaps) and gaps.is_seen_at(facing, um)
  }
}

spec fn Gaps.is_seen_at(self, facing: Facing, um: Int) -> Bool {
  0 <= um < 1000 and not if facing is :left { @facing_left.has(um) } else { @facing_right.has(um) }
}

spec fn Gaps.is_examined_at(self, um: Int, one_side_is_enough: Bool) -> Bool {
  (left, right) = (@is_seen_at(:left, um), @is_seen_at(:right, um))
  if one_side_is_enough { left or right } else { left and right }
}

// Whether a shot calls for this mark on one of its strip's millimeters.
pub spec fn Visit.earns(self, setup: Setup, mark: Mark, mm: Int) -> Bool {
  width_um = setup.beam_width_mm.units
  match mark {
    :flaw => @outcome.saw_flaw
    :poor_contact => @contact_percent < setup.min_contact_percent
    :seen(facing, point, um) => @reaches(setup, facing, point)
      and 0 <= um < 1000
      and -width_um <= 2 * (1000 * mm + um - @around_um) < width_um
  }
}

// The same for a millimeter of the pipe, which the strip may reach across the datum.
pub spec fn Visit.sets(self, setup: Setup, mark: Mark, mm: Int) -> Bool {
  any touched in strip_start(setup, @around_um)..strip_end(setup, @around_um) {
    touched.floor_mod(setup.circumference_mm) == mm and @earns(setup, mark, touched)
  }
}

// The two positions are within half a beam's width, by the shorter way around.
pub spec fn is_in_beam(setup: Setup, a_um: Int, b_um: Int) -> Bool {
  apart_um = (a_um - b_um).abs()
  2 * min(apart_um, setup.lap_um() - apart_um) <= setup.beam_width_mm.units
}

pub proof fn sees_only_its_strip(
  setup: Setup,
  visit: Visit,
  facing: Facing,
  point: Int,
  mm: Int,
  um: Int,
) {
  claim if visit.sets(setup, :seen(facing, point, um), mm) {
    is_in_beam(setup, 1000 * mm + um, visit.around_um)
  }
}

pub spec fn is_set(setup: Setup, visits: [Visit], mark: Mark, mm: Int) -> Bool {
  any visit in visits { visit.sets(setup, mark, mm) }
}

// It has the marks that these shots set, and no others.
pub spec fn Coverage.follows_from(self, setup: Setup, visits: [Visit]) -> Bool {
  every mm, marks in @marks {
    every mark: Mark { marks.has(mark) == is_set(setup, visits, mark, mm) }
  }
}

// No shot warns against this millimeter, and each check point was reached all along it, from as
// many sides as the setup asks.
pub spec fn is_sound(setup: Setup, visits: [Visit], mm: Int) -> Bool {
  not is_set(setup, visits, :flaw, mm)
    and not is_set(setup, visits, :poor_contact, mm)
    and every point in 0..check_points.count(setup) {
      every um in 0..1000 { is_examined_at(setup, visits, point, mm, um) }
    }
}

pub spec fn is_examined_at(setup: Setup, visits: [Visit], point: Int, mm: Int, um: Int) -> Bool {
  left = is_set(setup, visits, :seen(:left, point, um), mm)
  right = is_set(setup, visits, :seen(:right, point, um), mm)
  if setup.one_side_is_enough { left or right } else { left and right }
}

pub proof fn is_clear_if_sound(coverage: Coverage, setup: Setup, visits: [Visit], mm: Int) {
  require coverage.fits(setup), coverage.follows_from(setup, visits), 0 <= mm < coverage.marks.size

  claim (coverage.marks[mm].status(setup.one_side_is_enough) is :clear)
    == is_sound(setup, visits, mm)
}

pub spec fn Coverage.at(self, mm: Int) -> Marks { @marks[mm.floor_mod(@marks.size)] }

pub spec fn Coverage.has_warnings_of(self, setup: Setup, visit: Visit) -> Bool {
  every mm in strip_start(setup, visit.around_um)..strip_end(setup, visit.around_um) {
    (@at(mm).has_poor_contact or visit.contact_percent >= setup.min_contact_percent)
      and (@at(mm).has_flaw or not visit.outcome.saw_flaw)
  }
}

pub spec fn keeps_warnings(before: Marks, after: Marks) -> Bool {
  (after.has_poor_contact or not before.has_poor_contact)
    and (after.has_flaw or not before.has_flaw)
}

pub fn Marks.status(self, one_side_is_enough: Bool) -> Status {
  claim if result is :clear { not @has_flaw and not @has_poor_contact }
  claim if not @has_flaw and not @has_poor_contact {
    (result is :clear) == every gaps in @unseen {
      every um in 0..1000 { gaps.is_examined_at(um, one_side_is_enough) }
    }
  }

  // Each warning is shown, whatever the other marks are.
  claim (result is :suspect | :suspect_and_poor_contact) == @has_flaw
  claim (result is :poor_contact | :suspect_and_poor_contact) == @has_poor_contact

  if @has_flaw {
    return if @has_poor_contact { :suspect_and_poor_contact } else { :suspect }
  }

  if @has_poor_contact { return :poor_contact }

  if @unseen.all(gaps => gaps.is_examined(one_side_is_enough)) { :clear } else { :not_examined }
}

// A bead's echo can mask a flaw on the weld's far side, so both sides are needed unless the
// inspector says otherwise.
fn Gaps.is_examined(self, one_side_is_enough: Bool) -> Bool {
  claim result == every um in 0..1000 { @is_examined_at(um, one_side_is_enough) }

  (left, right) = (@facing_left, @facing_right)
  is_examined = if one_side_is_enough {
    left.overlap(right).is_closed()
  } else {
    left.is_closed() and right.is_closed()
  }

  // A gap that's left begins at one of these.
  prove is_examined
    == (@is_examined_at(min(left.from_um, 999), one_side_is_enough)
      and @is_examined_at(min(right.from_um, 999), one_side_is_enough))

  is_examined
}

// Divides the whole way around into stretches, starting at the datum.
pub fn Coverage.stretches(self, one_side_is_enough: Bool) -> List<Stretch> {
  claim go_right_around(result, @marks.size) and differ_from_the_next(result)
  claim every stretch in result { @agrees_with(stretch, one_side_is_enough) }

  var stretches = List<Stretch>()
  var current = Stretch { from_mm: 0, to_mm: 1, status: @marks[0].status(one_side_is_enough) }
  for mm in 1..@marks.size {
    status = @marks[mm].status(one_side_is_enough)
    if status != current.status {
      stretches.push(current)
      current = Stretch { from_mm: mm, to_mm: mm, status }
    }

    current.to_mm = mm + 1
  }

  stretches.push(current)
  stretches
}

pub spec fn Coverage.agrees_with(self, stretch: Stretch, one_side_is_enough: Bool) -> Bool {
  0 <= stretch.from_mm < stretch.to_mm <= @marks.size
    and every mm in stretch.from_mm..stretch.to_mm {
      @marks[mm].status(one_side_is_enough) == stretch.status
    }
}

// They have no gap or overlap.
pub spec fn go_right_around(stretches: [Stretch], circumference_mm: Int) -> Bool {
  stretches.size > 0
    and stretches[0].from_mm == 0
    and stretches[stretches.size - 1].to_mm == circumference_mm
    and (every it in stretches { 0 <= it.from_mm < it.to_mm <= circumference_mm })
    and (every i in 1..stretches.size { stretches[i - 1].to_mm == stretches[i].from_mm })
    and every mm in 0..circumference_mm {
      any it in stretches { it.from_mm <= mm < it.to_mm }
    }
}

pub spec fn differ_from_the_next(stretches: [Stretch]) -> Bool {
  every i in 1..stretches.size { stretches[i - 1].status != stretches[i].status }
}
