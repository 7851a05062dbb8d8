// The slow and obvious way to do each job that the program has a fast way for. The program has to
// give exactly these answers. The arithmetic for a row of samples is the program's own, and is
// tested against plain.tests.
import ./beam { Probe, lanes }
import ./locate { Hit }
import ./scan { Shot }
import ./setup { Setup }
import ./strength { Calibration }
import ./zones { Zone, ZoneMap }

// Locates every sample, however quiet, and gives its path too.
fn locate_all(setup: Setup, number: u32, shot: Shot, amplitudes: [u16]) -> List<(Hit, F32)> {
  sound = Probe(setup).beam(shot)
  calibration = Calibration(setup)
  zone_map = ZoneMap(setup, shot.facing)
  var located = List<(Hit, F32)>()
  for first in 0..amplitudes.size by lanes {
    count = min(lanes, amplitudes.size - first)
    var samples = [u16(0); lanes], row = [u16(0); lanes]
    for k in 0..count {
      (samples[k], row[k]) = (u16(first + k), amplitudes[first + k])
    }

    at = sound.fold(samples)
    strengths = calibration.strengths(row, at.path_um)
    labels = zone_map.label(at)
    for k in 0..count {
      hit = Hit {
        shot: number,
        sample: samples[k],
        zone: Zone.from_code(labels[k]),
        around_um: u32(shot.around_um),
        depth_um: at.depth_um[k],
        offset_um: i32(at.offset_um[k].round()),
        strength: strengths[k],
      }

      located.push((hit, at.path_um[k]))
    }
  }

  located
}

pub fn hits(setup: Setup, number: u32, shot: Shot, amplitudes: [u16]) -> List<Hit> {
  level = F32(F64(setup.reporting_level_percent))
  locate_all(setup, number, shot, amplitudes).map(it => it.0).filter(hit => hit.strength > level)
}

pub fn sees_weld(setup: Setup, shot: Shot) -> Bool {
  last_path_um = F32(setup.reference_curve[setup.reference_curve.size - 1].path_mm.units)
  locate_all(setup, 0, shot, List.filled(shot.sample_count, u16(0)))
    .any(((hit, path_um)) => hit.zone is :weld_body | :fusion_face and path_um <= last_path_um)
}
