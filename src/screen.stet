// The hot loop. It picks out the samples that are above the reporting level, without correcting the
// rest for distance, by comparing each raw amplitude with a limit for its place in the shot.
part proofs/screen

import masks
import cpu/filters
import cpu/simd512
import ./beam { lanes }
import ./level { Level }
import ./scan { Interval, Shot, Time }

// The number of amplitudes that are compared side by side.
const width = 32

// Quiet samples are passed over this many at a time.
const block = 2 * width

// The limits are forgotten once there are this many, so that they stay in the processor's cache.
const max_kept_limits = 1 << 19

// The samples that are above the level, in order. The lists are reused, and have a row of stale
// items to spare after `count`, so that the last few can be read as a whole row.
pub data Picks { count: Size = 0, samples: List<u16> = [], amplitudes: List<u16> = [] }

// Returns a copy that has no more room than it needs.
pub fn Picks.trimmed(self) -> Picks {
  claim result.count == @count and @count <= min(result.samples.size, result.amplitudes.size)
  claim result.samples[..@count] == @samples[..@count]
  claim result.amplitudes[..@count] == @amplitudes[..@count]

  if @count == 0 { return Picks {} }

  size = @count + lanes
  Picks { count: @count, samples: copy @samples[..size], amplitudes: copy @amplitudes[..size] }
}

pub spec fn Picks.is_in_order(self) -> Bool {
  @count <= @samples.size and every j in 0..@count {
    every i in 0..j { @samples[i] < @samples[j] }
  }
}

// A sample that the shot doesn't have is silent.
pub spec fn amplitude_at(bytes: [u8], sample: Int) -> u16 { bytes.le16(2 * sample) else 0 }

// The shot has this sample, and its amplitude is above the reporting level for its exact time.
pub spec fn is_loud(level: Level, shot: Shot, bytes: [u8], sample: Int) -> Bool {
  0 <= sample < shot.sample_count
    and level.is_exceeded(amplitude_at(bytes, sample), shot.start_ps + sample * shot.interval_ps)
}

// The limits only depend on a shot's timing, and most scans have just a few timings.
pub type Screen { limits: Map<(Time, Interval), List<u16>> = Map(), kept_limits: Size = 0 }

pub fn Screen.new() -> Screen {
  claim every level: Level { result.suits(level) }

  Screen {}
}

// All the limits that it has kept are right for this level.
pub spec fn Screen.suits(self, level: Level) -> Bool {
  every timing, limits in @limits { level.are_limits(timing.0, timing.1, limits) }
}

// `amplitudes` has a little-endian u16 for each sample.
pub fn Screen.pick(edit self, level: Level, shot: Shot, amplitudes: [u8], edit picks: Picks) {
  require amplitudes.size == 2 * Int(shot.sample_count)
  proved require @suits(level)

  claim @suits(level)

  // It picks each sample that's above the level, once, and no other.
  claim picks.count <= shot.sample_count and picks.is_in_order()
  claim every sample: u16 {
    picks.samples[..picks.count].has(sample) == is_loud(level, shot, amplitudes, sample)
  }

  claim every i in 0..picks.count {
    picks.amplitudes[i] == amplitude_at(amplitudes, picks.samples[i])
  }

  if @kept_limits >= max_kept_limits { self = Screen {} }

  // An entry is never empty, so that shots with no samples can't add entries without end.
  size = max(Int(shot.sample_count), 1).round_up(block)
  edit limits = @limits.get_or_insert((shot.start_ps, shot.interval_ps), [])
  known = limits.size
  if known < size {
    limits.grow_to(size, 0)
    level.set_limits(shot.start_ps, shot.interval_ps, known, edit limits)
    @kept_limits += size - known
  }

  picks.samples.grow_to(size + width, 0)
  picks.amplitudes.grow_to(size + width, 0)
  picks.count = pick_loud(amplitudes, limits, edit picks.samples, edit picks.amplitudes)
}

// Returns how many it picked.
simd fn pick_loud(bytes: [u8], limits: [u16], edit samples: [u16], edit amplitudes: [u16]) -> Size {
  proved require bytes.size <= 2 * 65_535 and bytes.size % 2 == 0

  claim result <= min(samples.size, amplitudes.size) and result <= bytes.size / 2
  claim are_picks(samples[..result], amplitudes[..result], bytes, limits, bytes.size / 2)

  simd512.enable()

  var picked: Size = 0
  whole = bytes.size / (2 * block)
  for number in 0..whole {
    first = number * block
    picked = pick_block(
      bytes[2 * first..2 * (first + block)],
      limits,
      u16(first),
      edit samples,
      edit amplitudes,
      picked,
      proof_only(bytes),
    )
  }

  // The last block may be short, so it's read from a copy that's padded with silence.
  first = whole * block
  rest = bytes[2 * first..]
  if rest.is_empty() { return picked }
  var padded = [u8(0); 2 * block]
  padded[..rest.size].copy_from(rest)
  pick_block(padded, limits, u16(first), edit samples, edit amplitudes, picked, proof_only(bytes))
}

// Adds to the `picked` items that the lists have, and returns how many they have then. `bytes` is
// the block of `whole_shot` that begins at sample number `first`.
inline fn pick_block(
  bytes: [u8],
  all_limits: [u16],
  first: u16,
  edit samples: [u16],
  edit amplitudes: [u16],
  picked: Size,
  whole_shot: ProofOnly<List<u8>>,
) -> Size {
  require bytes.size == 2 * block
  proved require first % block == 0 and picked <= min(samples.size, amplitudes.size)
  proved require every k in 0..block {
    amplitude_at(bytes, k) == amplitude_at(whole_shot, first + k)
  }

  proved require are_picks(samples[..picked], amplitudes[..picked], whole_shot, all_limits, first)

  claim samples.size == old samples.size and amplitudes.size == old amplitudes.size
  claim result <= min(samples.size, amplitudes.size)
  claim are_picks(samples[..result], amplitudes[..result], whole_shot, all_limits, first + block)

  limits = all_limits[first..Int(first) + block]
  loud = masks.bitmask_x64(k => bytes.load_le16(2 * k) > limits[k])
  prove every k in 0..block {
    has_bit(loud, k) == is_over(whole_shot, all_limits, first + k)
  }

  if loud == 0 { return picked }

  var low = [u16(0); width], high = [u16(0); width]
  var low_numbers = [u16(0); width], high_numbers = [u16(0); width]
  for k in 0..width {
    (low[k], high[k]) = (bytes.load_le16(2 * k), bytes.load_le16(2 * (width + k)))
    (low_numbers[k], high_numbers[k]) = (first +% u16(k), first +% u16(width + k))
  }

  middle = add_picks(low_numbers, low, loud & 0xffff_ffff, edit samples, edit amplitudes, picked)
  proof selects_picks(
    (old samples)[..picked],
    (old amplitudes)[..picked],
    whole_shot,
    all_limits,
    first,
    low_numbers,
    low,
    loud & 0xffff_ffff,
    width,
  )
  spec half_done = (samples[..middle], amplitudes[..middle])
  end = add_picks(high_numbers, high, loud >> width, edit samples, edit amplitudes, middle)
  proof selects_picks(
    half_done.0,
    half_done.1,
    whole_shot,
    all_limits,
    first + width,
    high_numbers,
    high,
    loud >> width,
    width,
  )
  end
}

// Adds the lanes that the mask selects.
inline fn add_picks(
  numbers: [u16; width],
  row: [u16; width],
  mask: u64,
  edit samples: [u16],
  edit amplitudes: [u16],
  picked: Size,
) -> Size {
  proved require mask < 1 << width and picked <= min(samples.size, amplitudes.size)

  claim samples.size == old samples.size and amplitudes.size == old amplitudes.size
  claim result <= min(samples.size, amplitudes.size)
  claim samples[..result] == (old samples)[..picked] + filters.selected(numbers, mask, width)
  claim amplitudes[..result] == (old amplitudes)[..picked] + filters.selected(row, mask, width)

  _ = filters.append_selected_u16(numbers, mask, edit samples, picked)
  filters.append_selected_u16(row, mask, edit amplitudes, picked)
}
