// Keeps track of what's known about each millimeter around the pipe. A shot stands for a strip
// that's as wide as the beam and centered on the probe.
import ./scan { Facing, Shot }
import ./setup { Setup }

pub table Status           | title: Str {
  clear                    | "clear"
  suspect                  | "SUSPECT"
  suspect_and_poor_contact | "SUSPECT, and poor contact"
  poor_contact             | "POOR CONTACT"
  not_examined             | "NOT EXAMINED"
}

// From the start of millimeter `from_mm` up to the start of `to_mm`.
pub data Stretch { from_mm: Int, to_mm: Int, status: Status }

// What a shot's samples showed.
pub data Outcome { saw_weld: Bool, saw_flaw: Bool }

// All that coverage needs to know about a shot.
pub data Visit { around_um: u32, facing: Facing, contact_percent: u8, outcome: Outcome }

pub fn Visit.new(shot: Shot, outcome: Outcome) -> Visit {
  claim result.around_um == shot.around_um and result.contact_percent == shot.contact_percent
  claim result.facing == shot.facing and result.outcome == outcome

  Visit {
    around_um: u32(shot.around_um),
    facing: shot.facing,
    contact_percent: u8(shot.contact_percent),
    outcome,
  }
}

pub data Marks {
  has_flaw: Bool = false,
  has_poor_contact: Bool = false,
  is_seen_facing_left: Bool = false,
  is_seen_facing_right: Bool = false,
}

pub type Coverage { pub readonly marks: List<Marks> } where marks.size > 0

pub fn Coverage.new(setup: Setup) -> Coverage {
  claim result.marks.size == setup.circumference_mm
  claim result.follows_from(setup, [])

  Coverage { marks: List.filled(setup.circumference_mm, Marks {}) }
}

// A warning covers every millimeter that the strip touches. But a millimeter only counts as seen if
// the strip covers its middle.
pub fn Coverage.record(edit self, setup: Setup, visit: Visit) {
  claim @marks.size == old @marks.size
  claim @has_warnings_of(setup, visit)

  // No later shot takes a warning away.
  claim every mm, before in old @marks { keeps_warnings(before, @marks[mm]) }

  // Nothing else sets a mark, or takes one away.
  claim if @marks.size == setup.circumference_mm {
    every mm, before in old @marks {
      every mark: Mark {
        @marks[mm].has(mark) == (before.has(mark) or visit.sets(setup, mark, mm))
      }
    }
  }

  half_width = setup.beam_width_mm.units / 2
  from_um = Int(visit.around_um) - half_width
  to_um = Int(visit.around_um) + half_width
  is_poor = visit.contact_percent < setup.min_contact_percent

  for mm in from_um.floor_div(1000)..to_um.ceil_div(1000) {
    invariant every at, before in old @marks {
      every mark: Mark {
        @marks[at].has(mark)
          == (before.has(mark) or any done in strip_start(setup, visit.around_um)..mm {
            done.floor_mod(@marks.size) == at and visit.earns(setup, mark, done)
          })
      }
    }

    edit marks = @marks[mm.floor_mod(@marks.size)]
    if is_poor { marks.has_poor_contact = true }
    if visit.outcome.saw_flaw { marks.has_flaw = true }
    if visit.outcome.saw_weld and not is_poor and from_um <= 1000 * mm + 500 <= to_um {
      match visit.facing {
        :left => marks.is_seen_facing_left = true
        :right => marks.is_seen_facing_right = true
      }
    }
  }
}

// The millimeters that a shot's strip touches. They run on past either end, across the datum.
pub spec fn strip_start(setup: Setup, around_um: Int) -> Int {
  (around_um - setup.beam_width_mm.units / 2).floor_div(1000)
}

pub spec fn strip_end(setup: Setup, around_um: Int) -> Int {
  (around_um + setup.beam_width_mm.units / 2).ceil_div(1000)
}

pub spec type Mark = flaw | poor_contact | seen_facing_left | seen_facing_right

pub spec fn Marks.has(self, mark: Mark) -> Bool {
  match mark {
    :flaw => @has_flaw
    :poor_contact => @has_poor_contact
    :seen_facing_left => @is_seen_facing_left
    :seen_facing_right => @is_seen_facing_right
  }
}

// Whether a shot calls for this mark on one of its strip's millimeters.
pub spec fn Visit.earns(self, setup: Setup, mark: Mark, mm: Int) -> Bool {
  has_good_contact = @contact_percent >= setup.min_contact_percent
  covers_middle = 2 * (1000 * mm + 500 - @around_um).abs() <= setup.beam_width_mm.units
  examines = @outcome.saw_weld and has_good_contact and covers_middle
  match mark {
    :flaw => @outcome.saw_flaw
    :poor_contact => not has_good_contact
    :seen_facing_left => examines and @facing is :left
    :seen_facing_right => examines and @facing is :right
  }
}

// The same for a millimeter of the pipe, which the strip may reach across the datum.
pub spec fn Visit.sets(self, setup: Setup, mark: Mark, mm: Int) -> Bool {
  any touched in strip_start(setup, @around_um)..strip_end(setup, @around_um) {
    touched.floor_mod(setup.circumference_mm) == mm and @earns(setup, mark, touched)
  }
}

pub spec fn is_set(setup: Setup, visits: [Visit], mark: Mark, mm: Int) -> Bool {
  any visit in visits { visit.sets(setup, mark, mm) }
}

// It has the marks that these shots set, and no others.
pub spec fn Coverage.follows_from(self, setup: Setup, visits: [Visit]) -> Bool {
  every mm, marks in @marks {
    every mark: Mark { marks.has(mark) == is_set(setup, visits, mark, mm) }
  }
}

// No shot warns against this millimeter, and it was examined from as many sides as the setup asks.
pub spec fn is_sound(setup: Setup, visits: [Visit], mm: Int) -> Bool {
  left = is_set(setup, visits, :seen_facing_left, mm)
  right = is_set(setup, visits, :seen_facing_right, mm)
  not is_set(setup, visits, :flaw, mm)
    and not is_set(setup, visits, :poor_contact, mm)
    and if setup.one_side_is_enough { left or right } else { left and right }
}

pub spec fn Coverage.at(self, mm: Int) -> Marks { @marks[mm.floor_mod(@marks.size)] }

pub spec fn Coverage.has_warnings_of(self, setup: Setup, visit: Visit) -> Bool {
  every mm in strip_start(setup, visit.around_um)..strip_end(setup, visit.around_um) {
    (@at(mm).has_poor_contact or visit.contact_percent >= setup.min_contact_percent)
      and (@at(mm).has_flaw or not visit.outcome.saw_flaw)
  }
}

pub spec fn keeps_warnings(before: Marks, after: Marks) -> Bool {
  (after.has_poor_contact or not before.has_poor_contact)
    and (after.has_flaw or not before.has_flaw)
}

// A bead's echo can mask a flaw on the weld's far side, so both sides are needed unless the
// inspector says otherwise.
pub fn Marks.status(self, one_side_is_enough: Bool) -> Status {
  claim if result is :clear { not @has_flaw and not @has_poor_contact }
  claim if result is :clear { @is_seen_facing_left or @is_seen_facing_right }
  claim if result is :clear and not one_side_is_enough {
    @is_seen_facing_left and @is_seen_facing_right
  }

  // Each warning is shown, whatever the other marks are.
  claim (result is :suspect | :suspect_and_poor_contact) == @has_flaw
  claim (result is :poor_contact | :suspect_and_poor_contact) == @has_poor_contact

  if @has_flaw {
    return if @has_poor_contact { :suspect_and_poor_contact } else { :suspect }
  }

  if @has_poor_contact { return :poor_contact }

  sides_seen = Int(@is_seen_facing_left) + Int(@is_seen_facing_right)
  if sides_seen == 2 or (sides_seen == 1 and one_side_is_enough) { :clear } else { :not_examined }
}

// Divides the whole way around into stretches, starting at the datum.
pub fn Coverage.stretches(self, one_side_is_enough: Bool) -> List<Stretch> {
  claim result.size > 0 and result[0].from_mm == 0 and result[result.size - 1].to_mm == @marks.size
  claim every i in 1..result.size { result[i - 1].to_mm == result[i].from_mm }
  claim every stretch in result { @agrees_with(stretch, one_side_is_enough) }
  claim every mm in 0..@marks.size {
    any stretch in result { stretch.from_mm <= mm < stretch.to_mm }
  }

  var stretches = List<Stretch>()
  var current = Stretch { from_mm: 0, to_mm: 1, status: @marks[0].status(one_side_is_enough) }
  for mm in 1..@marks.size {
    invariant current.to_mm == mm and @agrees_with(current, one_side_is_enough)

    status = @marks[mm].status(one_side_is_enough)
    if status != current.status {
      stretches.push(current)
      current = Stretch { from_mm: mm, to_mm: mm, status }
    }

    current.to_mm = mm + 1
  }

  stretches.push(current)
  stretches
}

pub spec fn Coverage.agrees_with(self, stretch: Stretch, one_side_is_enough: Bool) -> Bool {
  0 <= stretch.from_mm < stretch.to_mm <= @marks.size
    and every mm in stretch.from_mm..stretch.to_mm {
      @marks[mm].status(one_side_is_enough) == stretch.status
    }
}
