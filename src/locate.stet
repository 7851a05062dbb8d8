// Folds, corrects and labels the samples of a shot that are above the reporting level.
import masks
import ./beam { Beam, Probe, lanes }
import ./scan { Shot }
import ./screen { Picks }
import ./setup { Setup }
import ./strength { Calibration }
import ./zones { Zone, ZoneMap }

// A sample that's above the reporting level. Shots and samples are numbered from 0.
pub data Hit {
  shot: u32,
  sample: u16,
  zone: Zone,
  around_um: u32,
  depth_um: u32,
  offset_um: i32,
  strength: F32,
}

pub type Locator {
  pub readonly probe: Probe,
  pub readonly calibration: Calibration,
  leftward: ZoneMap,
  rightward: ZoneMap,
}

pub fn Locator.new(setup: Setup) -> Locator {
  claim result.probe.wall_um == setup.wall_mm.units

  Locator {
    probe: Probe(setup),
    calibration: Calibration(setup),
    leftward: ZoneMap(setup, :left),
    rightward: ZoneMap(setup, :right),
  }
}

// Adds a hit to `hits` for each of the picks, in order.
pub simd fn Locator.locate(self, number: u32, shot: Shot, picks: Picks, edit hits: List<Hit>) {
  tested claim hits.size >= old hits.size
  tested claim every i, hit in old hits { identical(hits[i], hit) }
  tested claim every i in old hits.size..hits.size {
    hits[i].depth_um <= @probe.wall_um and hits[i].around_um == shot.around_um
  }

  sound = @probe.beam(shot)
  zone_map = if shot.facing is :left { @leftward } else { @rightward }
  for first in 0..picks.count by lanes {
    samples = row_at(picks.samples, first)
    at = sound.fold(samples)
    strengths = @calibration.strengths(row_at(picks.amplitudes, first), at.path_um)
    labels = zone_map.label(at)
    for k in 0..min(lanes, picks.count - first) {
      hits.push(Hit {
        shot: number,
        sample: samples[k],
        zone: Zone.from_code(labels[k]),
        around_um: u32(shot.around_um),
        depth_um: at.depth_um[k],
        offset_um: i32(at.offset_um[k].round().to_int() else panic("an offset is finite")),
        strength: strengths[k],
      })
    }
  }
}

inline fn row_at(items: [u16], first: Size) -> [u16; lanes] {
  var row = [u16(0); lanes]
  row.copy_from(items[first..first + lanes])
  row
}

// Returns whether the shot looked at the weld, which takes a sample from the weld metal or its
// faces, at a distance that the reference curve covers.
pub simd fn Locator.sees_weld(self, shot: Shot) -> Bool {
  sound = @probe.beam(shot)
  zone_map = if shot.facing is :left { @leftward } else { @rightward }
  count = Int(shot.sample_count)
  if count == 0 { return false }

  // A beam that crosses the weld's middle nearly always has such a sample there.
  middle = sound.sample_near((zone_map.leftmost_um + zone_map.rightmost_um) / 2.0, count)
  if @has_weld_sample(zone_map, sound, max(middle - lanes / 2, 0), count) { return true }

  for first in 0..count by lanes {
    first_path_um = sound.path_um(u16(first))
    if first_path_um > @calibration.last_path_um { break }

    from_um = sound.offset_um(first_path_um)
    to_um = sound.offset_um(sound.path_um(u16(first + lanes - 1)))
    is_beside =
      max(from_um, to_um) < zone_map.leftmost_um or min(from_um, to_um) > zone_map.rightmost_um
    if not is_beside and @has_weld_sample(zone_map, sound, first, count) { return true }
  }

  false
}

// Looks at the row that begins at sample number `first`, in a shot of `count` samples.
inline fn Locator.has_weld_sample(
  self,
  zone_map: ZoneMap,
  sound: Beam,
  first: Size,
  count: Size,
) -> Bool {
  samples = beam.row_from(u16(first))
  at = sound.fold(samples)
  labels = zone_map.label(at)
  end = u16(count)
  0 != masks.bitmask_x16(k => {
    ((labels[k] == Zone.weld_body.code()) | (labels[k] == Zone.fusion_face.code()))
      & (at.path_um[k] <= @calibration.last_path_um)
      & (samples[k] < end)
  })
}
