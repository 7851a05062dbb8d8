// What the inspector says about the pipe, the weld and the probe. It's read from a JSON file.
//
// Offsets are measured along the pipe from the weld's centerline, and are negative to its left.
// Depths are measured from the outer surface. The ranges here are far wider than any real job
// needs, and are what lets the vector code work in 32-bit lanes.
import json { Json }

// A length. Its `units` are micrometers, which is what the rest of the program counts in.
pub type Mm = Decimal(3)

pub type Wall = Mm where 1 <= it <= 1000
pub type Offset = Mm where -1000 <= it <= 1000
pub type Distance = Mm where 0 <= it <= 10_000
pub type BeamWidth = Mm where 1 <= it <= 1000
pub type Tolerance = Mm where 0.1 <= it <= 100
pub type Circumference = Int where 1 <= it <= 1_000_000
pub type SliverLimit = Int where 1 <= it <= 100

type Degrees = F64 where 0.0 < it < 90.0
pub type SpreadAngle = F64 where 0.0 < it <= 10.0
type Velocity = F64 where 1000.0 <= it <= 7000.0
pub type Microseconds = Decimal(3)
type Delay = Microseconds where 0 <= it <= 1000
pub type ReportingLevel = Decimal(1) where 0 < it <= 10_000
type Amplitude = Int where 1 <= it <= 65_535
type Percent = Int where 1 <= it <= 100

// Where the weld metal begins and ends, at one depth.
pub data OutlinePoint { depth_mm: Distance, left_mm: Offset, right_mm: Offset }
  where left_mm <= right_mm, "left_mm is to the right of right_mm"

// Weld metal that stands proud of a surface: the cap outside the pipe, or the root inside it.
pub data Bead { left_mm: Offset, right_mm: Offset, height_mm: Distance }
  where left_mm < right_mm, "left_mm must be to the left of right_mm"

// The amplitude that the calibration block's reflector gives, at one length of sound path.
pub data ReferencePoint { path_mm: Distance, amplitude: Amplitude }

pub type Outline = List<OutlinePoint>
  where it.size >= 2, "needs at least two points",
    every i in 1..it.size { it[i - 1].depth_mm < it[i].depth_mm }, "must go ever deeper"

pub type ReferenceCurve = List<ReferencePoint>
  where it.size >= 2, "needs at least two points",
    every i in 1..it.size { it[i - 1].path_mm < it[i].path_mm }, "must go ever farther"

pub data Setup {
  wall_mm: Wall,
  circumference_mm: Circumference,
  outline: Outline,
  cap: Bead? = none,
  root: Bead? = none,
  heat_affected_mm: Distance = 3,
  tolerance_mm: Tolerance = 1,
  beam_angle_deg: Degrees,
  beam_width_mm: BeamWidth,
  // The second ? tells a null, which is refused, from a setting that's left out.
  beam_spread_deg: SpreadAngle?? = none,
  velocity_m_s: Velocity = 3240.0,
  wedge_delay_us: Delay = 0,
  reference_curve: ReferenceCurve,
  reporting_level_percent: ReportingLevel,
  min_contact_percent: Percent,
  one_side_is_enough: Bool = false,
  join_under_mm: SliverLimit?? = none,
}
  where outline[0].depth_mm == 0, "the outline must start at depth 0",
    outline[outline.size - 1].depth_mm == wall_mm, "the outline must end at depth wall_mm",
    beam_spread_deg is not some(none), "beam_spread_deg must be a number",
    join_under_mm is not some(none), "join_under_mm must be a whole number",
    every bead in [cap, root] { fits_wall(bead, wall_mm, tolerance_mm) },
    "a bead's height_mm plus tolerance_mm must be under half of wall_mm",
    every point in reference_curve { can_be_exceeded(reporting_level_percent, point) },
    "reporting_level_percent of each reference amplitude must be at most 65534, or no sample could be above it"

Setup is Json

pub fn Setup.lap_um(self) -> Int { 1000 * @circumference_mm }

pub fn Setup.delay_ps(self) -> Size { 1000 * @wedge_delay_us.units }

// This is none if no echo is to be put down to the beam's spread.
pub fn Setup.spread_deg(self) -> SpreadAngle? { try @beam_spread_deg }

// This is none if no stretches are to be joined.
pub fn Setup.sliver_limit_mm(self) -> SliverLimit? { try @join_under_mm }

// Echoes near a bead are put down to its shape, so a taller one would excuse flaws in mid-wall.
fn fits_wall(bead: Bead?, wall: Wall, tolerance: Tolerance) -> Bool {
  bead is not some(it) or 2 * (it.height_mm.units + tolerance.units) < wall.units
}

// An echo that's off the scale is recorded as 65,535, and that has to be loud enough to report.
fn can_be_exceeded(level: ReportingLevel, point: ReferencePoint) -> Bool {
  level.units * point.amplitude <= 1000 * 65_534
}

// A misspelled name is refused, since its default would quietly take its place.
pub fn parse(source: [u8]) -> Setup { json.decode_strict<Setup>(source) }
