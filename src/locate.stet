// Folds, corrects and labels the samples of a shot that are above the reporting level.
import masks
import ./beam { Beam, Probe, lanes }
import ./level { Level }
import ./reach { PointSet, Targets }
import ./scan { Shot, Trace }
import ./screen { Picks }
import ./setup { Setup }
import ./strength { Calibration }
import ./zones { Kind, KindCode, Zone, ZoneCode, ZoneMap }

// A sample that's above the reporting level. Shots and samples are numbered from 0.
pub data Hit {
  shot: u32,
  sample: u16,
  zone: Zone,
  kind: Kind,
  around_um: u32,
  depth_um: u32,
  offset_um: i32,
  strength: F32,
}

// One shot's hits, in order, with a list for each field so that vector code can read and write
// them. The lists are reused, and have stale items after `count`.
pub data Hits {
  shot: u32 = 0,
  around_um: u32 = 0,
  count: Size = 0,
  samples: List<u16> = [],
  amplitudes: List<u16> = [],
  zones: List<ZoneCode> = [],
  kinds: List<KindCode> = [],
  depths_um: List<i32> = [],
  offsets_um: List<i32> = [],
  strengths: List<F32> = [],
}

pub inline fn Hits.at(self, i: Size) -> Hit {
  Hit {
    shot: @shot,
    sample: @samples[i],
    zone: Zone.from_code(@zones[i]),
    kind: Kind.from_code(@kinds[i]),
    around_um: @around_um,
    depth_um: u32(@depths_um[i]),
    offset_um: @offsets_um[i],
    strength: @strengths[i],
  }
}

// What the claims know of a hit: which sample it is, its kind and its place.
pub spec data Echo {
  shot: Int,
  sample: Int,
  kind: Kind,
  around_um: Int,
  depth_um: Int,
  offset_um: Int,
}

pub spec fn Echo.is_from(self, shot: Int, sample: Int) -> Bool {
  @shot == shot and @sample == sample
}

pub spec fn Echo.is_fairly_labeled(self, setup: Setup) -> Bool {
  match @kind {
    :flaw => true
    :shape => zones.is_by_a_bead(setup, @depth_um)
    :spread => setup.spread_deg() is not none
    :probe => @depth_um == 0
  }
}

// Its shot is numbered to follow this many.
pub spec fn Echo.after(self, shots: Int) -> Echo { Echo { ..self, shot: @shot + shots } }

pub spec fn Hit.echo(self) -> Echo {
  Echo {
    shot: @shot,
    sample: @sample,
    kind: @kind,
    around_um: @around_um,
    depth_um: @depth_um,
    offset_um: @offset_um,
  }
}

pub spec fn Hits.echo(self, i: Int) -> Echo {
  Echo {
    shot: @shot,
    sample: @samples.get(i) else 0,
    kind: zones.kind_with_code(@kinds.get(i) else 0),
    around_um: @around_um,
    depth_um: @depths_um.get(i) else 0,
    offset_um: @offsets_um.get(i) else 0,
  }
}

pub spec fn Hits.echoes(self) -> [Echo] { range_list(0, @count).map(i => @echo(i)) }

pub spec fn Hits.has_kinds_of_zones(self) -> Bool {
  @count <= min(@kinds.size, @zones.size)
    and every i in 0..@count { @kinds[i] == zones.kind_code(@zones[i]) }
}

pub spec fn Hits.is_in_wall(self, wall_um: Int) -> Bool {
  @count <= @depths_um.size and every i in 0..@count { 0 <= @depths_um[i] <= wall_um }
}

pub spec fn Hits.is_in_order(self) -> Bool {
  @count <= @samples.size and every i in 1..@count { @samples[i - 1] < @samples[i] }
}

pub spec fn Hits.goes_one_way(self) -> Bool {
  @count <= @offsets_um.size
    and ((every j in 0..@count {
      every i in 0..j { @offsets_um[i] <= @offsets_um[j] }
    })
      or every j in 0..@count {
        every i in 0..j { @offsets_um[i] >= @offsets_um[j] }
      })
}

// Leaves a row to spare, so that one can be read from any hit.
fn Hits.make_room(edit self, count: Size) {
  size = count + lanes
  if @samples.size >= size { return }

  @samples.grow_to(size, 0)
  @amplitudes.grow_to(size, 0)
  @zones.grow_to(size, 0)
  @kinds.grow_to(size, 0)
  @depths_um.grow_to(size, 0)
  @offsets_um.grow_to(size, 0)
  @strengths.grow_to(size, 0.0)
}

pub type Locator {
  pub readonly probe: Probe,
  pub readonly calibration: Calibration,
  pub readonly level: Level,
  pub readonly targets: Targets,
  leftward: ZoneMap,
  rightward: ZoneMap,
}

pub spec fn Locator.is_of(self, setup: Setup) -> Bool {
  @probe.wall_um == setup.wall_mm.units
    and @probe.delay_ps == 1000 * setup.wedge_delay_us.units
    and @level.is_of(setup)
    and @leftward.is_of(setup)
    and @rightward.is_of(setup)
    and @targets.is_of(setup)
}

// Some phase at this depth is in a bead's window.
spec fn Locator.may_excuse(self, depth_um: Int) -> Bool {
  any phase: u32 {
    depth_um == beam.depth_of(phase, @probe.wall_um)
      and (@leftward.may_excuse(phase) or @rightward.may_excuse(phase))
  }
}

pub spec fn Locator.is_loud(self, trace: Trace, sample: Int) -> Bool {
  screen.is_loud(@level, trace.shot, trace.amplitudes, sample)
}

// Any sample of the shot that has this number, and is above the level, is listed as weld shape.
pub spec fn Locator.is_shape(self, shot: Shot, sample: Int) -> Bool {
  opaque
  0 <= sample <= u16.max_value()
    and beam_of(@probe, shot) is some(sound)
    and is_shape_in(if shot.facing is :left { @leftward } else { @rightward }, sound, u16(sample))
}

spec fn is_shape_in(zone_map: ZoneMap, sound: Beam, sample: u16) -> Bool {
  path_um = sound.path_um(sample)
  zone_map.is_shape(sound.phase_of(sample), sound.offset_um(path_um), path_um)
}

pub spec fn Locator.strength_of(self, shot: Shot, sample: u16, amplitude: u16) -> F32 {
  @calibration.strength_at(amplitude, @probe.path_um(shot.start_ps, shot.interval_ps, sample))
}

pub fn Locator.new(setup: Setup) -> Locator {
  claim result.is_of(setup)

  Locator {
    probe: Probe(setup),
    calibration: Calibration(setup),
    level: Level(setup),
    targets: Targets(setup),
    leftward: ZoneMap(setup, :left),
    rightward: ZoneMap(setup, :right),
  }
}

// Replaces `hits` with a hit for each of the picks.
pub simd fn Locator.locate(self, number: u32, shot: Shot, picks: Picks, edit hits: Hits) {
  claim hits.count == picks.count and hits.around_um == shot.around_um
  claim every i in 0..hits.count { 0 <= hits.depths_um[i] <= @probe.wall_um }
  claim hits.is_in_wall(@probe.wall_um) and hits.has_kinds_of_zones()
  claim hits.shot == number
    and hits.count <= hits.samples.size
    and every i in 0..hits.count { hits.samples[i] == picks.samples[i] }
  claim if picks.is_in_order() { hits.is_in_order() and hits.goes_one_way() }

  claim every i in 0..hits.count {
    (hits.echo(i).kind is :shape) == @is_shape(shot, hits.samples[i])
  }

  claim every i in 0..hits.count {
    (hits.echo(i).kind is :probe) == @probe.is_in_wedge(shot, hits.samples[i])
  }

  claim hits.count <= min(hits.strengths.size, picks.amplitudes.size) and every i in 0..hits.count {
    identical(hits.strengths[i], @strength_of(shot, hits.samples[i], picks.amplitudes[i]))
  }

  // No echo is put down to the weld's shape unless it's about as deep as a bead, or to the probe
  // unless it's at the outer surface.
  claim every setup: Setup {
    if @is_of(setup) {
      every i in 0..hits.count { hits.echo(i).is_fairly_labeled(setup) }
    }
  }

  (hits.shot, hits.around_um, hits.count) = (number, u32(shot.around_um), picks.count)
  if picks.count == 0 { return }

  hits.make_room(picks.count)
  sound = @probe.beam(shot)
  zone_map = if shot.facing is :left { @leftward } else { @rightward }
  for first in 0..picks.count by lanes {
    // This spares the next invariant a long search for why its index is in range.
    invariant min(first, picks.count) <= picks.samples.size
    invariant every i in 0..min(first, picks.count) {
      hits.samples[i] == picks.samples[i]
        and sound.is_offset_of(picks.samples[i], hits.offsets_um[i])
    }

    invariant every i in 0..min(first, picks.count) { 0 <= hits.depths_um[i] <= @probe.wall_um }

    invariant every i in 0..min(first, picks.count) {
      if zones.kind_of(hits.zones[i]) is :shape { @may_excuse(hits.depths_um[i]) }
    }

    invariant every i in 0..min(first, picks.count) {
      (zones.kind_of(hits.zones[i]) is :shape) == @is_shape(shot, picks.samples[i])
    }

    invariant every i in 0..min(first, picks.count) {
      (zones.kind_of(hits.zones[i]) is :probe) == @probe.is_in_wedge(shot, picks.samples[i])
    }

    invariant min(first, picks.count) <= min(hits.strengths.size, picks.amplitudes.size)
    invariant every i in 0..min(first, picks.count) {
      identical(hits.strengths[i], @strength_of(shot, picks.samples[i], picks.amplitudes[i]))
    }

    samples = row_at(picks.samples, first, picks.count)
    amplitudes = row_at(picks.amplitudes, first, picks.count)
    at = sound.fold(samples)
    strengths = @calibration.strengths(amplitudes, at.path_um)
    labels = zone_map.label(at)

    prove every k in 0..lanes {
      if zones.kind_of(labels[k]) is :shape { @may_excuse(at.depth_um[k]) }
    }

    prove every k in 0..lanes {
      (zones.kind_of(labels[k]) is :shape) == @is_shape(shot, samples[k])
    }

    var kinds = [KindCode(0); lanes], depths_um = [i32(0); lanes], offsets_um = [i32(0); lanes]
    for k in 0..lanes {
      invariant every done in 0..k { sound.is_offset_of(samples[done], offsets_um[done]) }
      invariant every done in 0..k {
        kinds[done] == zones.kind_code(labels[done]) and depths_um[done] == at.depth_um[done]
      }

      kinds[k] = zones.kind_code(labels[k])
      depths_um[k] = i32(at.depth_um[k])
      offsets_um[k] = beam.whole_um(at.offset_um[k])
    }

    end = first + lanes
    hits.samples[first..end].copy_from(samples)
    hits.amplitudes[first..end].copy_from(amplitudes)
    hits.zones[first..end].copy_from(labels)
    hits.kinds[first..end].copy_from(kinds)
    hits.depths_um[first..end].copy_from(depths_um)
    hits.offsets_um[first..end].copy_from(offsets_um)
    hits.strengths[first..end].copy_from(strengths)
  }

  // These two spare the claim about fair labels a long search.
  prove every i in 0..picks.count { hits.echo(i).kind == zones.kind_of(hits.zones[i]) }
  prove every i in 0..picks.count {
    match hits.echo(i).kind {
      :flaw => true
      :shape => @may_excuse(hits.echo(i).depth_um)
      :spread => false
      :probe => hits.echo(i).depth_um == 0
    }
  }

  prove every j in 0..picks.count {
    every i in 0..j {
      if picks.samples[i] < picks.samples[j] {
        if sound.heads_right() {
          hits.offsets_um[i] <= hits.offsets_um[j]
        } else {
          hits.offsets_um[i] >= hits.offsets_um[j]
        }
      }
    }
  } by {
    beam.never_turns_back(
      sound,
      picks.samples[i],
      picks.samples[j],
      hits.offsets_um[i],
      hits.offsets_um[j],
    )
  }
}

// Has 0 in place of any item from `end` on. A stale sample number could be far past this shot's
// end.
inline fn row_at(items: [u16], first: Size, end: Size) -> [u16; lanes] {
  require first < end

  claim first + lanes <= items.size
  claim every k in 0..min(end - first, lanes) { result[k] == items[first + k] }

  stored = items[first..first + lanes]
  size = u16(min(end - first, lanes))
  var row = [u16(0); lanes]
  for k in 0..lanes {
    row[k] = if u16(k) < size { stored[k] } else { 0 }
  }

  row
}

// Returns the check points that the shot has a sample near, or none of them unless it sees the
// weld.
pub fn Locator.points_swept(self, shot: Shot) -> PointSet {
  claim every point in 0..64 {
    if has_bit(result, point) { shot.faces_centerline() and @has_sample_near(shot, point) }
  }

  if @sees_weld(shot) { @targets.near(@probe.beam(shot), shot.sample_count) } else { 0 }
}

// The shot has a sample that's near the check point that has this number.
pub spec fn Locator.has_sample_near(self, shot: Shot, point: Int) -> Bool {
  beam_of(@probe, shot) is some(sound) and any sample: u16 {
    sample < shot.sample_count
      and not @probe.is_in_wedge(shot, sample)
      and @targets.is_near(sound, sample, point)
  }
}

// To a proof, this is none if the call doesn't return.
fn beam_of(probe: Probe, shot: Shot) -> Beam? { probe.beam(shot) }

// Returns whether the shot looked across the weld from its own side. That takes a sample from the
// weld metal or its faces, at a distance that the reference curve covers.
simd fn Locator.sees_weld(self, shot: Shot) -> Bool {
  claim if result { shot.faces_centerline() }

  sound = @probe.beam(shot)
  zone_map = if shot.facing is :left { @leftward } else { @rightward }
  count = Int(shot.sample_count)
  if count == 0 or not shot.faces_centerline() { return false }

  // A beam that crosses the weld's middle nearly always has such a sample there.
  middle = sound.sample_near((zone_map.leftmost_um + zone_map.rightmost_um) / 2.0, count)
  if @has_weld_sample(zone_map, sound, max(middle - lanes / 2, 0), count) { return true }

  for first in 0..count by lanes {
    first_path_um = sound.path_um(u16(first))
    if first_path_um > @targets.last_path_um { break }

    from_um = sound.offset_um(first_path_um)
    to_um = sound.offset_um(sound.path_um(u16(first + lanes - 1)))
    is_beside =
      max(from_um, to_um) < zone_map.leftmost_um or min(from_um, to_um) > zone_map.rightmost_um
    if not is_beside and @has_weld_sample(zone_map, sound, first, count) { return true }
  }

  false
}

// Looks at the row that begins at sample number `first`, in a shot of `count` samples.
inline fn Locator.has_weld_sample(
  self,
  zone_map: ZoneMap,
  sound: Beam,
  first: Size,
  count: Size,
) -> Bool {
  samples = beam.row_from(u16(first))
  at = sound.fold(samples)
  labels = zone_map.label(at)
  end = u16(count)
  0 != masks.bitmask_x16(k => {
    ((labels[k] == Zone.weld_body.code()) | (labels[k] == Zone.fusion_face.code()))
      & (at.path_um[k] <= @targets.last_path_um)
      & (samples[k] < end)
  })
}
