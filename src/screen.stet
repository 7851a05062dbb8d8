// The hot loop. It picks out the samples that are above the reporting level, without correcting the
// rest for distance, by comparing each raw amplitude with a limit for its place in the shot.
import masks
import cpu/filters
import cpu/simd512
import ./beam { Beam, lanes }
import ./scan { Interval, Shot, Time }
import ./strength { Calibration }

// The number of amplitudes that are compared side by side.
const width = 32

// Quiet samples are passed over this many at a time.
const block = 2 * width

// The limits are forgotten once there are this many, so that they stay in the processor's cache.
const max_kept_limits = 1 << 19

// The samples that are above the level, in order. The lists are reused, and have a row of stale
// items to spare after `count`, so that the last few can be read as a whole row.
pub data Picks { count: Size = 0, samples: List<u16> = [], amplitudes: List<u16> = [] }

pub spec fn Picks.is_in_order(self) -> Bool {
  @count <= @samples.size and every j in 0..@count {
    every i in 0..j { @samples[i] < @samples[j] }
  }
}

// The limits only depend on a shot's timing, and most scans have just a few timings.
pub type Screen { limits: Map<(Time, Interval), List<u16>> = Map(), kept_limits: Size = 0 }

pub fn Screen.new() -> Screen { Screen {} }

// `amplitudes` has a little-endian u16 for each sample.
pub fn Screen.pick(
  edit self,
  calibration: Calibration,
  shot: Shot,
  sound: Beam,
  amplitudes: [u8],
  edit picks: Picks,
) {
  require amplitudes.size == 2 * Int(shot.sample_count)

  if @kept_limits >= max_kept_limits { self = Screen {} }

  // An entry is never empty, so that shots with no samples can't add entries without end.
  size = max(Int(shot.sample_count), 1).round_up(block)
  edit limits = @limits.get_or_insert((shot.start_ps, shot.interval_ps), [])
  known = limits.size
  if known < size {
    limits.grow_to(size, 0)
    set_limits(calibration, sound, known, edit limits)
    @kept_limits += size - known
  }

  picks.samples.grow_to(size + width, 0)
  picks.amplitudes.grow_to(size + width, 0)
  picks.count = pick_loud(amplitudes, limits, edit picks.samples, edit picks.amplitudes)
}

simd fn set_limits(calibration: Calibration, sound: Beam, from: Size, edit limits: [u16]) {
  for first in from..limits.size by lanes {
    samples = beam.row_from(u16(first))
    var path_um = [F32(0); lanes]
    for k in 0..lanes { path_um[k] = sound.path_um(samples[k]) }
    limits[first..first + lanes].copy_from(calibration.quiet_limits(path_um))
  }
}

// Returns how many it picked.
simd fn pick_loud(bytes: [u8], limits: [u16], edit samples: [u16], edit amplitudes: [u16]) -> Size {
  simd512.enable()

  var picked: Size = 0
  whole = bytes.size / (2 * block)
  for number in 0..whole {
    first = number * block
    picked = pick_block(
      bytes[2 * first..2 * (first + block)],
      limits[first..first + block],
      u16(first),
      edit samples,
      edit amplitudes,
      picked,
    )
  }

  // The last block may be short, so it's read from a copy that's padded with silence.
  first = whole * block
  rest = bytes[2 * first..]
  if rest.is_empty() { return picked }
  var padded = [u8(0); 2 * block]
  padded[..rest.size].copy_from(rest)
  pick_block(
    padded,
    limits[first..first + block],
    u16(first),
    edit samples,
    edit amplitudes,
    picked,
  )
}

// Adds to the `picked` items that the lists have, and returns how many they have then.
inline fn pick_block(
  bytes: [u8],
  limits: [u16],
  first: u16,
  edit samples: [u16],
  edit amplitudes: [u16],
  picked: Size,
) -> Size {
  require bytes.size == 2 * block, limits.size == block

  loud = masks.bitmask_x64(k => bytes.load_le16(2 * k) > limits[k])
  if loud == 0 { return picked }

  var low = [u16(0); width], high = [u16(0); width]
  var low_numbers = [u16(0); width], high_numbers = [u16(0); width]
  for k in 0..width {
    (low[k], high[k]) = (bytes.load_le16(2 * k), bytes.load_le16(2 * (width + k)))
    (low_numbers[k], high_numbers[k]) = (first | u16(k), first | u16(width + k))
  }

  _ = filters.append_selected_u16(low_numbers, loud & 0xffff_ffff, edit samples, picked)
  middle = filters.append_selected_u16(low, loud & 0xffff_ffff, edit amplitudes, picked)
  _ = filters.append_selected_u16(high_numbers, loud >> width, edit samples, middle)
  filters.append_selected_u16(high, loud >> width, edit amplitudes, middle)
}
