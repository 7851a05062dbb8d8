// Keeps track of what's known about each millimeter around the pipe. A shot stands for a strip
// that's as wide as the beam and centered on the probe.
import ./scan { Shot }
import ./setup { Setup }

pub table Status           | title: Str {
  clear                    | "clear"
  suspect                  | "SUSPECT"
  suspect_and_poor_contact | "SUSPECT, and poor contact"
  poor_contact             | "POOR CONTACT"
  not_examined             | "NOT EXAMINED"
}

// From the start of millimeter `from_mm` up to the start of `to_mm`.
pub data Stretch { from_mm: Int, to_mm: Int, status: Status }

// What a shot's samples showed.
pub data Outcome { saw_weld: Bool, saw_flaw: Bool }

pub data Marks {
  has_flaw: Bool = false,
  has_poor_contact: Bool = false,
  is_seen_facing_left: Bool = false,
  is_seen_facing_right: Bool = false,
}

pub type Coverage { pub readonly marks: List<Marks> } where marks.size > 0

pub fn Coverage.new(setup: Setup) -> Coverage {
  Coverage { marks: List.filled(setup.circumference_mm, Marks {}) }
}

// A warning covers every millimeter that the strip touches. But a millimeter only counts as seen if
// the strip covers its middle.
pub fn Coverage.record(edit self, setup: Setup, shot: Shot, outcome: Outcome) {
  half_width = setup.beam_width_mm.units / 2
  from_um = shot.around_um - half_width
  to_um = shot.around_um + half_width
  is_poor = shot.contact_percent < setup.min_contact_percent

  for mm in from_um.floor_div(1000)..to_um.ceil_div(1000) {
    edit marks = @marks[mm.floor_mod(@marks.size)]
    if is_poor { marks.has_poor_contact = true }
    if outcome.saw_flaw { marks.has_flaw = true }
    if outcome.saw_weld and not is_poor and from_um <= 1000 * mm + 500 <= to_um {
      match shot.facing {
        :left => marks.is_seen_facing_left = true
        :right => marks.is_seen_facing_right = true
      }
    }
  }
}

// A bead's echo can mask a flaw on the weld's far side, so both sides are needed unless the
// inspector says otherwise.
pub fn Marks.status(self, one_side_is_enough: Bool) -> Status {
  if @has_flaw {
    return if @has_poor_contact { :suspect_and_poor_contact } else { :suspect }
  }

  if @has_poor_contact { return :poor_contact }

  sides_seen = Int(@is_seen_facing_left) + Int(@is_seen_facing_right)
  if sides_seen == 2 or (sides_seen == 1 and one_side_is_enough) { :clear } else { :not_examined }
}

// Divides the whole way around into stretches, starting at the datum.
pub fn Coverage.stretches(self, one_side_is_enough: Bool) -> List<Stretch> {
  var stretches = List<Stretch>()
  var current = Stretch { from_mm: 0, to_mm: 1, status: @marks[0].status(one_side_is_enough) }
  for mm in 1..@marks.size {
    status = @marks[mm].status(one_side_is_enough)
    if status != current.status {
      stretches.push(current)
      current = Stretch { from_mm: mm, to_mm: mm, status }
    }

    current.to_mm = mm + 1
  }

  stretches.push(current)
  stretches
}
