// The pipes and scans that the command's tests share.
//
// Many numbers in these tests look arbitrary because they're from the owner's cases, whose scans
// had to be ASCII text. For example, the two bytes of 8224 are spaces, and those of 31,354 are
// "zz".
import ../fixtures { Pulse, example_shot }
import ../scan { Facing, Shot }

// Shots 0 to 4 face left and 5 to 9 face right, each at 2, 6, 10, 14 and 18 mm around. They sample
// every 0.81 mm of path.
fn lap_each_side(standoff_mm: Int, sample_count: Size) -> List<Pulse> {
  Facing.all.flat_map(facing => List.filled_by(5, i => {
    shot = Shot {
      ..example_shot(),
      around_um: 2000 + 4000 * i,
      probe_um: -1000 * standoff_mm * facing.sign,
      facing,
      interval_ps: 500_000,
    }

    (shot, List.filled(sample_count, u16(100)))
  }))
}

// These clear the small pipe. The first ten are from 32 mm away, and the rest sweep the weld from
// other standoffs.
pub fn quiet_shots() -> List<Pulse> {
  lap_each_side(32, 60)
    + [14, 19, 24, 29, 37, 42, 47, 52, 57].flat_map(mm => lap_each_side(mm, 100))
}

// A root echo from the left, a flaw on the right-hand face, and one shot with poor contact.
pub fn flawed_shots() -> List<Pulse> {
  var shots = quiet_shots()
  shots[5].1[50] = 12_000
  shots[1].1[41] = 9000
  shots[2].1[41] = 7000
  shots[9].0.contact_percent = 20
  shots
}

// A 12 mm wall, with check points at depths of 2, 6 and 10 mm.
pub fn thin_pipe(
  one_side_is_enough: Bool = true,
  last_path_mm: Int = 40,
  circumference_mm: Int = 8,
) -> Text {
  """
    \{"wall_mm": 12, "circumference_mm": {circumference_mm},
     "beam_angle_deg": 45, "beam_width_mm": 4,
     "outline": [\{"depth_mm": 0, "left_mm": -7, "right_mm": 7},
                 \{"depth_mm": 12, "left_mm": -1, "right_mm": 1}],
     "reference_curve": [\{"path_mm": 10, "amplitude": 40000},
                         \{"path_mm": {last_path_mm}, "amplitude": 40000}],
     "reporting_level_percent": 50, "min_contact_percent": 60,
     "one_side_is_enough": {one_side_is_enough}}
    """
}

// Between them, these three standoffs reach all of the thin pipe's check points.
pub const near_um = 14_080
pub const middle_um = 22_016
pub const far_um = 27_904

// Shots at these two places go right around the thin pipe, since its beam is 4 mm wide.
pub const first_strip_um = 2144
pub const second_strip_um = first_strip_um + 4000

// These are 20.6% and 78.4% of the thin pipe's reference, so only the second is reported.
pub const quiet_amplitude: u16 = 8224
pub const loud_amplitude: u16 = 31_354

// A shot that faces the thin pipe's weld. Sample n has a path of n × 0.53 mm.
pub fn thin_shot(probe_um: Int, around_um: Int = first_strip_um) -> Shot {
  Shot {
    around_um,
    probe_um,
    facing: if probe_um > 0 { :left } else { :right },
    contact_percent: 100,
    start_ps: 0,
    interval_ps: 327_680,
    sample_count: 64,
  }
}

// Two quiet shots from each of these offsets, which go right around the thin pipe.
pub fn thin_laps(probes_um: [Int]) -> List<Pulse> {
  probes_um.flat_map(probe_um => [first_strip_um, second_strip_um].map(around_um => {
    (thin_shot(probe_um, around_um), List.filled(64, quiet_amplitude))
  }))
}

// These clear the thin pipe.
pub fn quiet_laps() -> List<Pulse> {
  thin_laps([near_um, middle_um, far_um]).sorted_by(it => it.0.around_um)
}

// A shot that has one loud sample.
pub fn loud_shot(
  probe_um: Int,
  sample: Size,
  amplitude: u16,
  around_um: Int = first_strip_um,
  contact_percent: Int = 100,
) -> Pulse {
  var amplitudes = List.filled(if sample < 64 { 64 } else { 80 }, quiet_amplitude)
  amplitudes[sample] = amplitude
  (Shot { ..thin_shot(probe_um, around_um), contact_percent }, amplitudes)
}
