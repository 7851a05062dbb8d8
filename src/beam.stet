// Folds a beam's zigzag into positions in the wall, a row of samples at a time.
//
// The zigzag repeats each time the beam gets back to the outer surface, so a point on it is kept as
// a phase: a u32 that's 0 at the outer surface, 2^31 at the inner one, and wraps once per round
// trip. That takes the place of a division, and loses no precision however many bounces there are.
part proofs/beam

import ./scan { Interval, Shot, Time }
import ./setup { Setup }

// The number of samples that are worked on side by side.
pub const lanes = 16

pub const inner_surface_phase: u32 = 1 << 31

// No sample in the steel has less: it's a picosecond's worth, at the lowest velocity.
const least_path_um: F32 = 0.0005

type Sine = F64 where -1.0 <= it <= 1.0

// What all the shots of a scan have in common. Lengths are in micrometers.
pub type Probe {
  pub readonly wall_um: u32,
  pub readonly delay_ps: Int,
  path_um_per_ps: F64,
  trips_per_um: F64,
  offset_per_path: Sine,
  depth_per_path: F32,
}
  claim 0 <= @delay_ps <= 1_000_000_000 and 0.0 <= @path_um_per_ps <= 0.004

// The path of one shot's sound.
pub type Beam {
  pub readonly wall_um: u32,
  probe_um: F32,
  offset_per_path: F32,
  depth_per_path: F32,
  first_path_um: F32,
  path_step_um: F32,
  // A rounded path can't tell which side of the wedge delay a sample is on, so this does.
  first_in_steel: u32,
  // These two have 32 more bits of fraction, so that a long shot doesn't drift.
  first_phase: u64,
  phase_step: u64,
}
  claim -1e7 <= @probe_um <= 1e7 and -1.0 <= @offset_per_path <= 1.0
  claim -1e8 <= @first_path_um <= 1e8 and 0.0 <= @path_step_um <= 1e8

// Where a row of samples came from. One that came at or before the wedge delay is placed where the
// beam enters the steel, with a path of 0.
pub data Positions {
  path_um: [F32; lanes],
  phase: [u32; lanes],
  depth_um: [u32; lanes],
  offset_um: [F32; lanes],
}

pub fn Probe.new(setup: Setup) -> Probe {
  claim result.wall_um == setup.wall_mm.units
  claim result.delay_ps == 1000 * setup.wedge_delay_us.units

  angle = setup.beam_angle_deg.to_radians()
  Probe {
    wall_um: u32(setup.wall_mm.units),
    delay_ps: setup.delay_ps(),
    // An echo's time covers the way there and the way back.
    path_um_per_ps: setup.velocity_m_s / 2e6,
    trips_per_um: angle.cos() / F64(2 * setup.wall_mm.units),
    offset_per_path: angle.sin(),
    depth_per_path: F32(angle.cos()),
  }
}

// The sample came at or before the wedge delay. Times are whole picoseconds, so this is exact.
pub spec fn Probe.is_in_wedge(self, shot: Shot, sample: Int) -> Bool {
  opaque
  shot.start_ps + sample * shot.interval_ps <= @delay_ps
}

pub inline fn Probe.beam(self, shot: Shot) -> Beam {
  claim result.wall_um == @wall_um
  claim every sample: u16 {
    (result.path_um(sample) > 0.0) == not @is_in_wedge(shot, sample)
  }

  claim every sample: u16 {
    identical(result.path_um(sample), @path_um(shot.start_ps, shot.interval_ps, sample))
  }

  first_path_um = F64(shot.start_ps - @delay_ps) * @path_um_per_ps
  path_step_um = F64(shot.interval_ps) * @path_um_per_ps
  Beam {
    wall_um: @wall_um,
    probe_um: F32(shot.probe_um),
    offset_per_path: F32(@offset_per_path * F64(shot.facing.sign)),
    depth_per_path: @depth_per_path,
    first_path_um: F32(first_path_um),
    path_step_um: F32(path_step_um),
    first_in_steel: samples_by(@delay_ps, shot.start_ps, shot.interval_ps),
    first_phase: fine_phase(first_path_um * @trips_per_um),
    phase_step: fine_phase(path_step_um * @trips_per_um),
  }
}

// Returns how many of a shot's 65,536 possible samples come at or before this time.
pub inline fn samples_by(time_ps: Int, start_ps: Time, interval_ps: Interval) -> u32 {
  claim every sample: u16 {
    (sample < result) == (start_ps + sample * interval_ps <= time_ps)
  }

  if start_ps > time_ps { 0 } else { u32(min((time_ps - start_ps) / interval_ps, 65_535) + 1) }
}

// A sample's length of path, which depends on nothing about its shot but the timing.
pub spec fn Probe.path_um(self, start_ps: Time, interval_ps: Interval, sample: u16) -> F32 {
  path = F32(F64(start_ps - @delay_ps) * @path_um_per_ps)
    + F32(sample) * F32(F64(interval_ps) * @path_um_per_ps)
  if sample < samples_by(@delay_ps, start_ps, interval_ps) { 0.0 } else { path_in_steel(path) }
}

// Just after the delay, rounding can leave a path at 0 or under it.
inline fn path_in_steel(rounded_um: F32) -> F32 {
  if rounded_um > least_path_um { rounded_um } else { least_path_um }
}

// Drops the whole round trips, and returns what's left in units of 2^-64.
inline fn fine_phase(trips: F64) -> u64 {
  scaled = ((trips - trips.floor()) * F64(1 << 52)).to_int(0, 1 << 52)
    else panic("a fraction is from 0 to 1")
  u64(scaled) <<% 12
}

// The path never shrinks from one sample to the next, so the offset never turns back.
pub inline fn Beam.path_um(self, sample: u16) -> F32 {
  claim 0.0 <= result <= 1e14

  path = @first_path_um + F32(sample) * @path_step_um
  if u32(sample) < @first_in_steel { 0.0 } else { path_in_steel(path) }
}

pub inline fn Beam.offset_um(self, path_um: F32) -> F32 { @probe_um + path_um * @offset_per_path }

pub inline fn whole_um(um: F32) -> i32 {
  claim rounds_to(um, result)

  i32(um.round())
}

// No offset comes near this range's ends.
pub spec fn rounds_to(um: F32, whole: i32) -> Bool {
  opaque
  not -1e15 <= um <= 1e15 or um.round().to_int() == Int(whole)
}

pub spec fn Beam.is_offset_of(self, sample: u16, offset_um: i32) -> Bool {
  opaque
  rounds_to(@offset_um(@path_um(sample)), offset_um)
}

pub spec fn Beam.heads_right(self) -> Bool { @offset_per_path >= 0.0 }

// Returns roughly which of the first `count` samples is nearest to an offset.
pub inline fn Beam.sample_near(self, offset_um: F32, count: Size) -> Size {
  require count > 0

  @steps_to((offset_um - @probe_um) / @offset_per_path).to_int_clamped(0, count - 1)
}

// How far this length of path is past the first sample, counted in samples.
inline fn Beam.steps_to(self, path_um: F32) -> F32 { (path_um - @first_path_um) / @path_step_um }

// Returns exactly how many of the first `count` samples have no longer a path than this.
pub inline fn Beam.samples_up_to(self, path_um: F32, count: u16) -> u16 {
  claim result <= count

  var found = u16((@steps_to(path_um) + 1.0).to_int_clamped(0, count))
  while found > 0 and @path_um(found - 1) > path_um { found -= 1 }
  while found < count and @path_um(found) <= path_um { found += 1 }
  found
}

// A straight part of the zigzag. Its start is measured in depth, as if there had been no bounces.
pub type Leg { start_um: F32, is_rising: Bool, pub readonly last_path_um: F32 }

pub inline fn Beam.leg_of(self, sample: u16) -> Leg {
  wall_um = F32(@wall_um)
  bounces = (@path_um(sample) * @depth_per_path / wall_um).floor()
  Leg {
    start_um: bounces * wall_um,
    is_rising: (bounces / 2.0).floor() * 2.0 < bounces,
    last_path_um: (bounces + 1.0) * wall_um / @depth_per_path,
  }
}

// Returns which of a leg's samples, from `first` to `last`, is nearest to each of a row of points.
pub inline fn Beam.nearest_samples(
  self,
  leg: Leg,
  first: u16,
  last: u16,
  depths_um: [F32; lanes],
  offsets_um: [F32; lanes],
) -> [u16; lanes] {
  require first <= last

  claim every sample in result { sample <= last }

  var samples = [u16(0); lanes]
  for k in 0..lanes {
    down_um = leg.start_um + if leg.is_rising { F32(@wall_um) - depths_um[k] } else { depths_um[k] }
    path_um = down_um * @depth_per_path + (offsets_um[k] - @probe_um) * @offset_per_path

    // Vectors can only convert a float between limits that are constant.
    nearest = u16((@steps_to(path_um) + 0.5).to_int_clamped(0, u16.max_value()))
    samples[k] = nearest.clamp(first, last)
  }

  samples
}

// Returns the positions of any of the shot's samples, given their numbers.
pub inline fn Beam.fold(self, samples: [u16; lanes]) -> Positions {
  claim every depth in result.depth_um { depth <= @wall_um }
  claim every k in 0..lanes { result.depth_um[k] == depth_of(result.phase[k], @wall_um) }
  claim every k in 0..lanes { result.depth_um[k] == @depth_um(samples[k]) }
  claim every k in 0..lanes { result.phase[k] == @phase_of(samples[k]) }
  claim every k in 0..lanes { result.path_um[k] > 0.0 or result.depth_um[k] == 0 }
  claim every k in 0..lanes {
    identical(result.path_um[k], @path_um(samples[k]))
      and identical(result.offset_um[k], @offset_um(@path_um(samples[k])))
  }

  var path_um = [F32(0); lanes], offset_um = [F32(0); lanes]
  var phase = [u32(0); lanes], depth_um = [u32(0); lanes]
  for k in 0..lanes {
    path_um[k] = @path_um(samples[k])
    in_steel = @phase(samples[k])
    phase[k] = if path_um[k] > 0.0 { in_steel } else { 0 }
    depth_um[k] = depth_at(phase[k], @wall_um)
    offset_um[k] = @offset_um(path_um[k])
  }

  Positions { path_um, phase, depth_um, offset_um }
}

// The phase is rounded down at every 16th sample, and again from there. Rounding just once would be
// as accurate, but would move an occasional depth in the output by a micrometer.
inline fn Beam.phase(self, sample: u16) -> u32 {
  u32((@first_phase +% @phase_step *% u64(sample & 0xfff0)) >> 32)
    +% u32((@phase_step *% u64(sample & 0xf)) >> 32)
}

inline fn depth_at(phase: u32, wall_um: u32) -> u32 {
  claim result <= wall_um and result == depth_of(phase, wall_um)

  from_outer_surface = min(phase, 0 -% phase)
  u32((u64(from_outer_surface) * u64(wall_um) + (1 << 30)) >> 31)
}

pub spec fn Beam.phase_of(self, sample: u16) -> u32 {
  if @path_um(sample) > 0.0 { @phase(sample) } else { 0 }
}

pub spec fn Beam.depth_um(self, sample: u16) -> Int { depth_of(@phase_of(sample), @wall_um) }

pub spec fn depth_of(phase: u32, wall_um: Int) -> Int {
  opaque
  (min(Int(phase), (1 << 32) - phase) * wall_um + (1 << 30)) / (1 << 31)
}

// Returns the numbers of a row of neighboring samples. Any that would be past the last possible
// sample repeat it.
pub inline fn row_from(first: u16) -> [u16; lanes] {
  claim every k in 0..lanes { result[k] == min(first + k, u16.max_value()) }

  var samples = [u16(0); lanes]
  for k in 0..lanes { samples[k] = first.saturating_add(u16(k)) }
  samples
}
