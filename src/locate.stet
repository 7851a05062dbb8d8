// The hot loop. It folds, corrects and labels every sample of a shot, and keeps the loud ones.
import masks
import ./beam { Beam, lanes }
import ./scan { Shot }
import ./setup { Setup }
import ./strength { Calibration }
import ./zones { Zone, ZoneMap }

// A sample that's above the reporting level. Shots and samples are numbered from 0.
pub data Hit {
  shot: u32,
  sample: u16,
  zone: Zone,
  around_um: u32,
  depth_um: u32,
  offset_um: i32,
  strength: F32,
}

pub type Locator {
  pub readonly setup: Setup,
  calibration: Calibration,
  leftward: ZoneMap,
  rightward: ZoneMap,
}

pub fn Locator.new(setup: Setup) -> Locator {
  Locator {
    setup,
    calibration: Calibration(setup),
    leftward: ZoneMap(setup, :left),
    rightward: ZoneMap(setup, :right),
  }
}

// Adds the shot's hits to `hits`, in order. Returns whether it looked at the weld, which takes a
// sample from the weld metal or its faces, at a distance that the reference curve covers.
pub simd fn Locator.locate(
  self,
  number: u32,
  shot: Shot,
  amplitudes: [u8],
  edit hits: List<Hit>,
) -> Bool {
  require amplitudes.size == 2 * Int(shot.sample_count)

  claim hits.size >= old hits.size
  claim every i, hit in old hits { identical(hits[i], hit) }
  claim every i in old hits.size..hits.size {
    hits[i].depth_um <= @setup.wall_mm.units and hits[i].around_um == shot.around_um
  }

  sound = Beam(@setup, shot)
  zone_map = if shot.facing is :left { @leftward } else { @rightward }
  count = Int(shot.sample_count)

  // The last row may be short, so it's read from a padded copy.
  whole = count - count % lanes
  var last_row = [u8(0); 2 * lanes]
  last_row[..2 * (count - whole)].copy_from(amplitudes[2 * whole..])

  var in_weld: u16 = 0
  for first in 0..count by lanes {
    row = if first < whole { amplitudes[2 * first..2 * (first + lanes)] } else { last_row[..] }
    real_lanes = if first < whole { u16.max_value() } else { u16((1 << (count % lanes)) - 1) }

    at = sound.fold(u16(first))
    strengths = @calibration.strengths(row, at.path_um)
    labels = zone_map.label(at)

    in_weld |= real_lanes & masks.bitmask_x16(k => {
      ((labels[k] == Zone.weld_body.code()) | (labels[k] == Zone.fusion_face.code()))
        & (at.path_um[k] <= @calibration.last_path_um)
    })

    var loud = u64(masks.bitmask_x16(k => strengths[k] > @calibration.reporting_level))
    while loud != 0 {
      k = masks.first_set_bit(loud)
      loud = masks.clear_first_set_bit(loud)
      hits.push(Hit {
        shot: number,
        sample: u16(first + k),
        zone: Zone.from_code(labels[k]),
        around_um: u32(shot.around_um),
        depth_um: at.depth_um[k],
        offset_um: i32(at.offset_um[k].round().to_int() else panic("an offset is finite")),
        strength: strengths[k],
      })
    }
  }

  in_weld != 0
}
