// Setups, shots and scan files for the tests of several modules.
import sim
import ./beam { lanes }
import ./locate { Hit, Hits }
import ./picture
import ./scan { Shot }
import ./setup { Bead, Microseconds, Mm, OutlinePoint, ReferencePoint, Setup, SpreadAngle }
import ./sketch
import ./tally { Plan, Tally, Totals }
import ./zones { Zone }

pub const example_json: Str = embed "../examples/setup.json"

// A shot and its amplitudes.
pub type Pulse = (Shot, List<u16>)

fn parsed(setup_json: Str) -> Setup {
  setup.parse(setup_json) catch e { panic("{e}") }
}

// A 20 mm wall with a V-shaped weld, and a 60° probe whose wedge delays each echo by 5 µs.
pub fn example_setup() -> Setup { parsed(example_json) }

// The example's weld, in a pipe that's only 20 mm around.
pub fn small_pipe() -> Text {
  example_json.replace(`"circumference_mm": 1000`, `"circumference_mm": 20`)
}

pub fn small_setup() -> Setup { parsed(small_pipe()) }

pub fn spread_setup(degrees: SpreadAngle = 3.0) -> Setup {
  Setup { ..example_setup(), beam_spread_deg: degrees }
}

// A shot at the datum, 30 mm to the left of the weld. With the example's setup, sample n has a path
// of n × 0.081 mm.
pub fn example_shot() -> Shot {
  Shot {
    around_um: 0,
    probe_um: -30_000,
    facing: :right,
    contact_percent: 90,
    start_ps: 5_000_000,
    interval_ps: 50_000,
    sample_count: 1400,
  }
}

pub fn shot_header(shot: Shot) -> List<u8> {
  var bytes = List<u8>()
  bytes.put_le32(u32(shot.around_um))
  bytes.put_le32(u32.wrap(shot.probe_um))
  bytes.put_le32(u32(shot.start_ps / 1000))
  bytes.put_le32(u32(shot.interval_ps))
  bytes.put_le16(shot.sample_count)
  bytes.push(u8(shot.contact_percent))
  bytes.push(if shot.facing is :left { 'L' } else { 'R' })
  bytes
}

// Draws a number from low to high, and often one of those two.
pub fn any_between(low: Int, high: Int) -> Int {
  match Sim.below(6) {
    0 => low
    1 => high
    else => low + Sim.below(high - low + 1)
  }
}

fn any_mm(low_um: Int, high_um: Int) -> Mm { Mm.units(any_between(low_um, high_um)) }

// Draws an ordinary job, or if `is_extreme`, anything that a setup file may hold.
pub fn any_setup(is_extreme: Bool) -> Setup {
  scale = if is_extreme { 1_000_000 } else { 30_000 }
  wall_um = any_between(1000, scale)
  tolerance_um = any_between(100, scale / 15)

  var depths = [0, wall_um] + List.filled_by(Sim.below(4), _ => any_between(0, wall_um))
  depths.sort()
  depths.dedup()
  outline = depths.map(depth => OutlinePoint {
    depth_mm: Mm.units(depth),
    left_mm: any_mm(-scale, 0),
    right_mm: any_mm(0, scale),
  })

  var paths = [0] + List.filled_by(1 + Sim.below(4), _ => any_between(1, 10 * scale))
  paths.sort()
  paths.dedup()
  reference_curve =
    paths.map(path => ReferencePoint { path_mm: Mm.units(path), amplitude: any_between(1, 65_535) })

  max_height_um = (wall_um - 1) / 2 - tolerance_um
  Setup {
    ..example_setup(),
    wall_mm: Mm.units(wall_um),
    outline,
    cap: any_bead(scale, max_height_um),
    root: any_bead(scale, max_height_um),
    heat_affected_mm: any_mm(0, scale / 5),
    tolerance_mm: Mm.units(tolerance_um),
    beam_angle_deg: F64(any_between(1, 899)) / 10.0,
    velocity_m_s: F64(any_between(1000, 7000)),
    wedge_delay_us: Microseconds.units(any_between(0, scale)),
    reference_curve: if Sim.below(2) == 0 {
      reference_curve
    } else {
      example_setup().reference_curve
    },
  }
}

fn any_bead(scale: Int, max_height_um: Int) -> Bead? {
  if max_height_um < 0 or Sim.below(4) == 0 { return none }
  Bead {
    left_mm: any_mm(-scale, -1),
    right_mm: any_mm(0, scale),
    height_mm: any_mm(0, max_height_um),
  }
}

// Draws a shot that's aimed near the weld, or if `is_extreme`, anything that a scan file may hold.
pub fn any_shot(is_extreme: Bool, max_samples: Int) -> Shot {
  sample_count = any_between(1, max_samples)
  end_ps = if is_extreme { 5_000_000_000 } else { 100_000_000 }
  interval_ps = any_between(1, min(end_ps / sample_count, u32.max_value()))
  reach_um = if is_extreme { 2_000_000 } else { 40_000 }
  Shot {
    ..example_shot(),
    probe_um: any_between(-reach_um, reach_um),
    facing: if Sim.below(2) == 0 { :left } else { :right },
    start_ps: any_between(0, (end_ps - interval_ps * sample_count) / 1000) * 1000,
    interval_ps,
    sample_count: u16(sample_count),
  }
}

pub fn amplitude_bytes(amplitudes: [u16]) -> List<u8> {
  var bytes = List<u8>()
  for amplitude in amplitudes { bytes.put_le16(amplitude) }
  bytes
}

// Each shot's sample_count is taken from its amplitudes.
pub fn scan_file(shots: [Pulse]) -> List<u8> {
  var bytes = copy "WELDSCN1".bytes
  bytes.put_le32(u32(shots.size))
  for (shot, amplitudes) in shots {
    bytes.extend(shot_header(Shot { ..shot, sample_count: u16(amplitudes.size) }))
    bytes.extend(amplitude_bytes(amplitudes))
  }

  bytes
}

// Positions are in millimeters.
pub fn hit_at(around: Int, depth: Int = 10, offset: Int = 0, zone: Zone = :weld_body) -> Hit {
  Hit {
    shot: 0,
    sample: 0,
    zone,
    kind: zone.kind,
    around_um: u32(1000 * around),
    depth_um: u32(1000 * depth),
    offset_um: i32(1000 * offset),
    strength: 60.0,
  }
}

pub fn as_spread(hit: Hit) -> Hit { Hit { ..hit, kind: :spread } }

// Lays hits out as the vector code has them. They have to be from one shot, with offsets that only
// go one way.
pub fn as_columns(hits: [Hit]) -> Hits {
  padded = hits + List.filled(lanes, hits[0])
  Hits {
    shot: hits[0].shot,
    around_um: hits[0].around_um,
    count: hits.size,
    samples: padded.map(hit => hit.sample),
    amplitudes: padded.map(_ => u16(0)),
    zones: padded.map(hit => hit.zone.code()),
    kinds: padded.map(hit => u32(Int(hit.kind))),
    depths_um: padded.map(hit => i32(hit.depth_um)),
    offsets_um: padded.map(hit => hit.offset_um),
    strengths: padded.map(hit => hit.strength),
  }
}

pub fn full_plan(setup: Setup) -> Plan {
  Plan { sketch: sketch.layout(setup), picture: picture.layout(setup), lists_hits: true }
}

// Neighbors from one shot are added together.
pub fn totals_of(setup: Setup, hits: [Hit]) -> Totals {
  var tally = Tally(setup, Plan { ..full_plan(setup), lists_hits: false })
  for shot in hits.chunks_by(hit => (hit.shot, hit.around_um)) {
    _ = tally.add(example_shot(), as_columns(shot))
  }

  tally.finish()
}

// Draws the hits of a few shots of a pipe that's 20 mm around, in the order of the scan. Some are
// as strong as others, and some are just a beam's width apart.
pub fn any_hits() -> List<Hit> {
  var hits = List<Hit>()
  for shot in 0..Sim.below(24) {
    around = Sim.below(20)
    step = sim.one_of([-1, 1])
    var depth = Sim.below(21), offset = Sim.below(60) - 30, zone = sim.one_of(Zone.all)
    var is_spread = Sim.below(3) == 0
    for sample in 0..sim.one_of([1, 1, 2, 5, 16, 17, 40]) {
      strength = F32(60 + Sim.below(3))
      var hit = hit_at(around, depth, offset, zone)
      if is_spread and hit.kind is :flaw { hit = as_spread(hit) }
      hits.push(Hit { ..hit, shot: u32(shot), sample: u16(sample), strength })
      if Sim.below(4) > 0 { continue }

      depth = (depth + Sim.below(11) - 5).clamp(0, 20)
      offset += step * Sim.below(6)
      if Sim.below(4) == 0 { zone = sim.one_of(Zone.all) }
      if Sim.below(4) == 0 { is_spread = not is_spread }
    }
  }

  hits
}
