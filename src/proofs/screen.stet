part of screen

// They're the samples up to `end` that are over their limits, each once and in order, with their
// amplitudes.
spec fn are_picks(samples: [u16], amplitudes: [u16], bytes: [u8], limits: [u16], end: Int) -> Bool {
  samples.size == amplitudes.size
    and (every j in 0..samples.size {
      every i in 0..j { samples[i] < samples[j] }
    })
    and (every i, sample in samples {
      is_over(bytes, limits, sample)
        and i <= sample < end
        and amplitudes[i] == amplitude_at(bytes, sample)
    })
    and every sample: u16 {
      if sample < end and is_over(bytes, limits, sample) { samples.has(sample) }
    }
}

spec fn is_over(bytes: [u8], limits: [u16], sample: Int) -> Bool {
  amplitude_at(bytes, sample) > (limits.get(sample) else 0)
}

// Selecting the loud lanes of a row takes the picks `count` samples further.
proof fn selects_picks(
  samples: [u16],
  amplitudes: [u16],
  bytes: [u8],
  limits: [u16],
  first: Int,
  numbers: [u16],
  row: [u16],
  mask: u64,
  count: Int,
) {
  require are_picks(samples, amplitudes, bytes, limits, first)
  require 0 <= count <= width, numbers.size == width, row.size == width
  require every k in 0..width {
    numbers[k] == first + k
      and row[k] == amplitude_at(bytes, first + k)
      and has_bit(mask, k) == is_over(bytes, limits, first + k)
  }

  claim are_picks(
    samples + filters.selected(numbers, mask, count),
    amplitudes + filters.selected(row, mask, count),
    bytes,
    limits,
    first + count,
  )

  if count == 0 { return }
  selects_picks(samples, amplitudes, bytes, limits, first, numbers, row, mask, count - 1)
  takes_one_more(
    samples + filters.selected(numbers, mask, count - 1),
    amplitudes + filters.selected(row, mask, count - 1),
    bytes,
    limits,
    numbers[count - 1],
  )
}

proof fn takes_one_more(samples: [u16], amplitudes: [u16], bytes: [u8], limits: [u16], next: u16) {
  require are_picks(samples, amplitudes, bytes, limits, next)

  claim if is_over(bytes, limits, next) {
    are_picks(samples + [next], amplitudes + [amplitude_at(bytes, next)], bytes, limits, next + 1)
  } else {
    are_picks(samples, amplitudes, bytes, limits, next + 1)
  }
}
