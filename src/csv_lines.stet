// Writes hits as lines of CSV. There can be tens of millions, so their digits are worked out a row
// at a time, four to a lane with the first in the low byte. Each lane is then stored whole, and
// what's stored next overwrites its unused end.
import masks
import ./bead_index { BeadSample }
import ./beam { lanes }
import ./locate { Hit, Hits }
import ./setup { Mm }
import ./zones { Zone }

pub fn header(names_beads: Bool) -> Text {
  ending = if names_beads { ",bead_shot,bead_sample" } else { "" }
  "finding,shot,sample,around_mm,depth_mm,offset_mm,strength_percent,zone{ending}\n"
}

// This has room for the longest line, of 100 bytes, and for what's stored past its end.
const max_line_size = 128

// From these on, a number has more than four digits before its point.
const too_many_um = 10_000_000
const too_many_tenths = 100_000

type DigitCount = u32 where it <= 4

// A row of numbers, without their leading zeros.
data Numerals { digits: [u32; lanes], sizes: [DigitCount; lanes] }

// Text that's the same in many lines.
data Snippet<n> { bytes: [u8; n], size: SnippetSize }
type SnippetSize = Int where 0 <= it <= 32

// The text is the first `size` bytes of the buffer. `endings` has the rest of a line from its zone
// on, for each zone, and leaves any bead's cells empty.
pub type Lines { buffer: List<u8> = [], size: Size = 0, endings: List<Snippet<16>> }

pub fn Lines.new(names_beads: Bool) -> Lines {
  Lines {
    endings: Zone.all.map(zone => {
      var bytes = [u8(0); 16]
      text = if names_beads { "{zone.name},,\n" } else { "{zone.name}\n" }
      bytes[..text.size].copy_from(text)
      Snippet { bytes, size: text.size }
    }),
  }
}

pub fn Lines.clear(edit self) { @size = 0 }

pub fn Lines.bytes(self) -> [u8] { @buffer[..@size] }

// Adds a line for each of a shot's hits. `finding` is the number to show for them.
pub simd fn Lines.add(edit self, finding: Size, hits: Hits) {
  start = start_snippet(finding, hits.shot)
  around = around_snippet(hits.around_um)
  @buffer.grow_to(@size + hits.count * max_line_size, 0)
  for first in 0..hits.count by lanes {
    count = min(hits.count - first, lanes)
    if not @add_row(start, around, hits, first, count) {
      for i in first..first + count {
        ending = @endings[hits.zones[i]]
        @add_any_line(finding, hits.at(i), ending.bytes[..ending.size])
      }
    }
  }
}

pub fn Lines.add_spread(edit self, finding: Size, hit: Hit, source: BeadSample) {
  @buffer.grow_to(@size + max_line_size, 0)
  @add_any_line(finding, hit, "{hit.zone.name},{source.shot},{source.sample}\n")
}

inline fn start_snippet(finding: Size, shot: u32) -> Snippet<32> {
  var bytes = [u8(0); 32]
  var at = put_number(edit bytes, 0, finding)
  at = put_word(edit bytes, at, u32(','), 1)
  at = put_number(edit bytes, at, shot)
  at = put_word(edit bytes, at, u32(','), 1)
  Snippet { bytes, size: at }
}

inline fn around_snippet(around_um: u32) -> Snippet<16> {
  var bytes = [u8(0); 16]
  var at = put_word(edit bytes, 0, u32(','), 1)
  at = put_number(edit bytes, at, around_um / 1000)
  at = put_word(edit bytes, at, thousandths(around_um), 4)
  at = put_word(edit bytes, at, u32(','), 1)
  Snippet { bytes, size: at }
}

// Adds `count` hits from number `first` on, unless a number in their row has too many digits.
inline fn Lines.add_row(
  edit self,
  start: Snippet<32>,
  around: Snippet<16>,
  hits: Hits,
  first: Size,
  count: Size,
) -> Bool {
  require count <= lanes

  samples = hits.samples[first..first + lanes]
  depths_um = hits.depths_um[first..first + lanes]
  offsets_um = hits.offsets_um[first..first + lanes]
  strengths = hits.strengths[first..first + lanes]
  zones = hits.zones[first..first + lanes]

  var tens = [u32(0); lanes], depths = [u32(0); lanes]
  var distances = [u32(0); lanes], tenths = [u32(0); lanes]
  for k in 0..lanes {
    tens[k] = u32(samples[k] / 10)
    depths[k] = u32.wrap(depths_um[k])
    distances[k] = u32.wrap(max(offsets_um[k], 0 -% offsets_um[k]))

    // This is exact in an F64, so it rounds as to_fixed does.
    tenths[k] = u32((F64(strengths[k]) * 10.0 + 0.5).to_int_clamped(0, too_many_tenths))
  }

  if masks.bitmask_x16(
    k => (max(depths[k], distances[k]) >= too_many_um) | (tenths[k] == too_many_tenths)
  ) != 0 {
    return false
  }

  sample_heads = numerals(k => tens[k])
  depth_heads = numerals(k => depths[k] / 1000)
  offset_heads = numerals(k => distances[k] / 1000)
  strength_heads = numerals(k => tenths[k] / 10)
  var sample_tails = [u32(0); lanes], depth_tails = [u32(0); lanes]
  var offset_tails = [u32(0); lanes], strength_tails = [u32(0); lanes]
  for k in 0..lanes {
    sample_tails[k] = u32('0') + u32(samples[k] % 10)
    depth_tails[k] = thousandths(depths[k])
    offset_tails[k] = thousandths(distances[k])
    strength_tails[k] = u32('.') | ((u32('0') + tenths[k] % 10) << 8) | (u32(',') << 16)
  }

  var size = @size
  for k in 0..count {
    edit line = @buffer[size..size + max_line_size]
    var at = put_snippet(edit line, 0, start)
    if tens[k] > 0 { at = put_numeral(edit line, at, sample_heads, k) }
    at = put_word(edit line, at, sample_tails[k], 1)
    at = put_snippet(edit line, at, around)
    at = put_numeral(edit line, at, depth_heads, k)
    at = put_word(edit line, at, depth_tails[k], 4)
    at = put_word(edit line, at, u32(',') | (u32('-') << 8), 1 + u32(offsets_um[k] < 0))
    at = put_numeral(edit line, at, offset_heads, k)
    at = put_word(edit line, at, offset_tails[k], 4)
    at = put_word(edit line, at, u32(','), 1)
    at = put_numeral(edit line, at, strength_heads, k)
    at = put_word(edit line, at, strength_tails[k], 3)
    size += put_snippet(edit line, at, @endings[zones[k]])
  }

  @size = size
  true
}

fn Lines.add_any_line(edit self, finding: Size, hit: Hit, ending: [u8]) {
  place = "{Mm.units(hit.around_um)},{Mm.units(hit.depth_um)},{Mm.units(hit.offset_um)}"
  line = concat(["{finding},{hit.shot},{hit.sample},{place},{hit.strength.to_fixed(1)},", ending])
  @buffer[@size..@size + line.size].copy_from(line)
  @size += line.size
}

// For a number under 10,000, nothing here wraps.
inline fn four_digits(n: u32) -> u32 {
  // These multiply and shift in place of dividing by 100, and then each half by 10.
  hundreds = (n *% 5243) >> 19
  halves = hundreds | ((n -% 100 * hundreds) <<% 16)
  tens = ((halves *% 103) >> 10) & 0x000f_000f
  tens | ((halves -% 10 * tens) <<% 8) | 0x3030_3030
}

// Returns a point and the last three digits.
inline fn thousandths(n: u32) -> u32 { (four_digits(n % 1000) & 0xffff_ff00) | u32('.') }

inline fn numeral(n: u32) -> (u32, DigitCount) {
  size = 1 + u32(n >= 10) + u32(n >= 100) + u32(n >= 1000)
  (four_digits(n) >> Int(32 - 8 * size), size)
}

inline fn numerals(number: fn(masks.Lane16) -> u32) -> Numerals {
  var digits = [u32(0); lanes], sizes = [DigitCount(0); lanes]
  for k in 0..lanes { (digits[k], sizes[k]) = numeral(number(k)) }

  Numerals { digits, sizes }
}

// Each of these writes at `at`, and returns where what it wrote ends.
inline fn put_snippet<n>(edit line: [u8], at: Size, snippet: Snippet<n>) -> Size {
  line[at..at + n].copy_from(snippet.bytes)
  at + snippet.size
}

inline fn put_word(edit line: [u8], at: Size, bytes: u32, size: DigitCount) -> Size {
  line.store_le32(at, bytes)
  at + size
}

inline fn put_numeral(edit line: [u8], at: Size, row: Numerals, k: masks.Lane16) -> Size {
  put_word(edit line, at, row.digits[k], row.sizes[k])
}

fn put_number(edit line: [u8], at: Size, n: Size) -> Size {
  if n >= 10_000 {
    return put_word(
      edit line,
      put_number(edit line, at, n / 10_000),
      four_digits(u32(n % 10_000)),
      4,
    )
  }

  (digits, size) = numeral(u32(n))
  put_word(edit line, at, digits, size)
}
