// Says which part of the joint an echo came from, and so whether it's a likely flaw.
part proofs/zones

import ./beam { Positions, depth_of, inner_surface_phase, lanes }
import ./polyline { Polyline }
import ./scan { Facing }
import ./setup { Bead, Setup }

// Findings are listed in this order, and where kinds share a place in a drawing, the first is
// shown.
pub table Kind | title: Str {
  flaw         | "likely flaw"
  shape        | "weld shape"
  spread       | "beam spread"
  probe        | "probe noise"
}

// A likely flaw that turns out to be beam spread keeps its zone.
pub table Zone  | kind: Kind | title: Str {
  weld_body     | :flaw      | "weld body"
  fusion_face   | :flaw      | "fusion face"
  heat_affected | :flaw      | "heat-affected zone"
  parent        | :flaw      | "parent metal"
  root_bead     | :shape     | "root bead"
  cap_bead      | :shape     | "cap bead"
  wedge         | :probe     | "wedge"
}

// Where a bead's own echo appears. The beam runs on into the bead instead of bouncing, and is sent
// back by its far slope. So the echo seems to come from just after the bounce, past the bead's
// middle. One from the near side or the middle is what a crack or a lack of fusion looks like.
// The defaults make a window that's empty.
data BeadWindow {
  first_phase: u32 = 0,
  phase_count: u32 = 0,
  left_um: F32 = 0.0,
  right_um: F32 = 0.0,
  // A beam that meets the surface short of the bead's near edge does bounce.
  near_edge_um: F32 = 0.0,
  surface_phase: u32 = 0,
  // How far the beam goes along the pipe as its phase advances.
  um_per_phase: F32 = 0.0,
}

// The joint's zones, as a probe that faces one way sees them.
pub type ZoneMap {
  left_face: Polyline,
  right_face: Polyline,
  tolerance_um: F32,
  heat_affected_um: F32,
  root: BeadWindow,
  cap: BeadWindow,
  // The beam starts at the outer surface, but can't enter the cap until it has crossed the wall.
  first_leg_um: F32,
  // No sample beyond these offsets is in the weld body or on a fusion face.
  pub readonly leftmost_um: F32,
  pub readonly rightmost_um: F32,
}

// This is far more than an F32's rounding can move a face.
const rounding_margin_um = 10

pub fn ZoneMap.new(setup: Setup, facing: Facing) -> ZoneMap {
  claim result.is_of(setup)

  var leftmost_um = Int.max_value(), rightmost_um = Int.min_value()
  for point in setup.outline {
    leftmost_um = min(leftmost_um, point.left_mm.units)
    rightmost_um = max(rightmost_um, point.right_mm.units)
  }

  reach_um = setup.tolerance_mm.units + rounding_margin_um
  ZoneMap {
    left_face: Polyline(setup.outline.map(point => (point.depth_mm.units, point.left_mm.units))),
    right_face: Polyline(setup.outline.map(point => (point.depth_mm.units, point.right_mm.units))),
    tolerance_um: F32(setup.tolerance_mm.units),
    heat_affected_um: F32(setup.heat_affected_mm.units),
    root: bead_window(setup, setup.root, inner_surface_phase, facing),
    cap: bead_window(setup, setup.cap, 0, facing),
    first_leg_um: F32(F64(setup.wall_mm.units) / setup.beam_angle_deg.to_radians().cos()),
    leftmost_um: F32(leftmost_um - reach_um),
    rightmost_um: F32(rightmost_um + reach_um),
  }
}

fn bead_window(setup: Setup, bead: Bead?, surface_phase: u32, facing: Facing) -> BeadWindow {
  proved require surface_phase == 0 or surface_phase == inner_surface_phase
  proved require bead is not some(it)
    or 2 * (it.height_mm.units + setup.tolerance_mm.units) < setup.wall_mm.units

  claim result.is_near(setup, bead, if surface_phase == 0 { 0 } else { setup.wall_mm.units })

  Bead { left_mm, right_mm, height_mm } = bead else return BeadWindow {}
  if height_mm == 0 { return BeadWindow {} }

  tolerance = setup.tolerance_mm.units
  middle = (left_mm.units + right_mm.units) / 2
  (left, right, near_edge) = match facing {
    :left => (left_mm.units - tolerance, middle - tolerance, right_mm.units + tolerance)
    :right => (middle + tolerance, right_mm.units + tolerance, left_mm.units - tolerance)
  }

  half_skip_um = F64(setup.wall_mm.units) * setup.beam_angle_deg.to_radians().tan()
  window = BeadWindow {
    first_phase: surface_phase -% phase_span(setup, tolerance),
    phase_count: phase_span(setup, height_mm.units + 2 * tolerance),
    left_um: F32(left),
    right_um: F32(right),
    near_edge_um: F32(near_edge),
    surface_phase,
    um_per_phase: F32(half_skip_um / F64(inner_surface_phase)),
  }

  prove every phase: u32 {
    if window.has_phase(phase) {
      (
        depth_of(phase, setup.wall_mm.units)
          - if surface_phase == 0 { 0 } else { setup.wall_mm.units }
      ).abs() <= height_mm.units + tolerance
    }
  } by {
    stays_near_surface(
      window, phase, surface_phase, setup.wall_mm.units, height_mm.units, tolerance,
    )
  }

  window
}

// The depth is no farther from a bead's surface than the bead's height plus the tolerance.
pub spec fn is_by_a_bead(setup: Setup, depth_um: Int) -> Bool {
  is_within_reach(setup, setup.cap, depth_um)
    or is_within_reach(setup, setup.root, setup.wall_mm.units - depth_um)
}

spec fn is_within_reach(setup: Setup, bead: Bead?, from_surface_um: Int) -> Bool {
  bead is some(it)
    and it.height_mm > 0
    and from_surface_um.abs() <= it.height_mm.units + setup.tolerance_mm.units
}

// How far the phase advances while the beam climbs or drops by this much.
fn phase_span(setup: Setup, height_um: Int) -> u32 {
  u32(height_um * inner_surface_phase / setup.wall_mm.units)
}

inline fn BeadWindow.has(self, phase: u32, offset_um: F32) -> Bool {
  since_surface_um = F32(i32.wrap(phase -% @surface_phase)) * @um_per_phase
  (phase -% @first_phase < @phase_count)
    & (@left_um < offset_um)
    & (offset_um < @right_um)
    & (since_surface_um < (offset_um - @near_edge_um).abs())
}

// A zone's position in Zone.all. Unlike a Zone, it fills a lane, so it can be chosen without a
// branch.
pub type ZoneCode = u32

pub inline fn Zone.code(self) -> ZoneCode { u32(Int(self)) }

pub fn Zone.from_code(code: ZoneCode) -> Zone {
  claim result.kind == kind_of(code)

  Zone.all[Int(code)]
}

// A kind's position in Kind.all.
pub type KindCode = u32

pub inline fn Kind.code(self) -> KindCode { u32(Int(self)) }

pub fn Kind.from_code(code: KindCode) -> Kind {
  claim result == kind_with_code(code)

  Kind.all[Int(code)]
}

// This is Zone's `kind` column for vector code, which compares faster than it looks up. It relies
// on the table having each kind's zones together.
pub inline fn kind_code(zone: ZoneCode) -> KindCode {
  in_steel = if zone >= Zone.root_bead.code() { Kind.shape.code() } else { Kind.flaw.code() }
  if zone >= Zone.wedge.code() { Kind.probe.code() } else { in_steel }
}

expect Zone.all.all(zone => kind_code(zone.code()) == Int(zone.kind))

pub spec fn kind_of(zone: ZoneCode) -> Kind { kind_with_code(kind_code(zone)) }

pub spec fn kind_with_code(code: KindCode) -> Kind {
  match code {
    0 => :flaw
    1 => :shape
    2 => :spread
    else => :probe
  }
}

pub inline fn ZoneMap.label(self, row: Positions) -> [ZoneCode; lanes] {
  claim every k in 0..lanes {
    if kind_of(result[k]) is :shape { @may_excuse(row.phase[k]) }
  }

  claim every k in 0..lanes { (kind_of(result[k]) is :probe) == not (row.path_um[k] > 0.0) }
  claim every k in 0..lanes {
    (kind_of(result[k]) is :shape) == @is_shape(row.phase[k], row.offset_um[k], row.path_um[k])
  }

  var depths = [F32(0); lanes]
  for k in 0..lanes { depths[k] = F32(i32.wrap(row.depth_um[k])) }
  left = @left_face.at(depths)
  right = @right_face.at(depths)

  // Each choice overrides the ones before it.
  var zones = [Zone.parent.code(); lanes]
  for k in 0..lanes {
    invariant every done in 0..k {
      if kind_of(zones[done]) is :shape { @may_excuse(row.phase[done]) }
    }

    invariant every done in 0..k {
      (kind_of(zones[done]) is :probe) == not (row.path_um[done] > 0.0)
    }

    invariant every done in 0..k {
      (kind_of(zones[done]) is :shape)
        == @is_shape(row.phase[done], row.offset_um[done], row.path_um[done])
    }

    offset = row.offset_um[k]
    past_left = left[k] - offset
    past_right = offset - right[k]
    outside = if past_left > past_right { past_left } else { past_right }
    is_in_cap = @cap.has(row.phase[k], offset) & (row.path_um[k] > @first_leg_um)
    var zone = zones[k]
    zone = if outside <= @heat_affected_um { Zone.heat_affected.code() } else { zone }
    zone = if outside <= @tolerance_um { Zone.fusion_face.code() } else { zone }
    zone = if outside < -@tolerance_um { Zone.weld_body.code() } else { zone }
    zone = if @root.has(row.phase[k], offset) { Zone.root_bead.code() } else { zone }
    zone = if is_in_cap { Zone.cap_bead.code() } else { zone }
    zones[k] = if row.path_um[k] > 0.0 { zone } else { Zone.wedge.code() }
  }

  zones
}
