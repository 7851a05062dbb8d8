// Writes hits as lines of CSV. There can be tens of millions, so numbers are looked up three digits
// at a time. Each cell is stored as a whole word, whose unused end the next cell overwrites.
import hint
import ./locate { Hits }
import ./zones { Zone }

pub const header = "finding,shot,sample,around_mm,depth_mm,offset_mm,strength_percent,zone\n"

// This has room for the longest line, of 83 bytes, and for what's stored past its end.
const max_line_size = 128

// The digits of each number, with the first in the low byte. In `numerals`, which has no leading
// zeros, the high byte says how many there are.
const triples: [u32; 1000] = digit_table(n => concat([n.zero_pad(3), [0]]))
const numerals: [u32; 1000] = digit_table(n => concat(["{n}".pad_end(3), [u8("{n}".size)]]))

fn digit_table(bytes_of: fn(Int) -> List<u8>) -> [u32; 1000] {
  var words = [u32(0); 1000]
  for n in 0..1000 { words[n] = bytes_of(n).load_le32(0) }
  words
}

// Text that's the same in many lines.
data Snippet<n> { bytes: [u8; n], size: u8 }

const zone_snippets: List<Snippet<16>> = Zone.all.map(zone => {
  var bytes = [u8(0); 16]
  text = "{zone.name}\n"
  bytes[..text.size].copy_from(text)
  Snippet { bytes, size: u8(text.size) }
})

// The text is the first `size` bytes of the buffer.
pub type Lines { buffer: List<u8> = [], size: Size = 0 }

pub fn Lines.new() -> Lines { Lines {} }

pub fn Lines.clear(edit self) { @size = 0 }

pub fn Lines.bytes(self) -> [u8] { @buffer[..@size] }

// Adds a line for each of a shot's hits. `finding` is the number to show for them.
pub simd fn Lines.add(edit self, finding: Size, hits: Hits) {
  var start = Snippet { bytes: [u8(0); 32], size: 0 }
  var around = Snippet { bytes: [u8(0); 16], size: 0 }
  start.size = u8(put_cell(edit start.bytes, put_cell(edit start.bytes, 0, finding), hits.shot))
  around.size = u8(put_mm_cell(edit around.bytes, 0, hits.around_um))

  @buffer.grow_to(@size + hits.count * max_line_size, 0)
  var size = @size
  for i in 0..hits.count {
    edit line = @buffer[size..size + max_line_size]
    var at = put_snippet(edit line, 0, start)
    at = put_cell(edit line, at, hits.samples[i])
    at = put_snippet(edit line, at, around)
    at = put_mm_cell(edit line, at, hits.depths_um[i])
    at = put_mm_cell(edit line, at, hits.offsets_um[i])
    at = put_tenths_cell(edit line, at, hits.strengths[i])
    size += put_snippet(edit line, at, zone_snippets[hits.zones[i]])
  }

  @size = size
}

// Each of these writes at `at`, and returns where what it wrote ends. A cell ends with its comma.
inline fn put_snippet<n>(edit line: [u8], at: Size, snippet: Snippet<n>) -> Size {
  line[at..at + n].copy_from(snippet.bytes)
  at + snippet.size
}

inline fn put_cell(edit line: [u8], at: Size, number: Size) -> Size {
  end = put_number(edit line, at, number)
  line[end] = ','
  end + 1
}

inline fn put_mm_cell(edit line: [u8], at: Size, um: Int) -> Size {
  line[at] = '-'
  length = Size(um.abs())
  end = put_number(edit line, at + Int(um < 0), length / 1000)
  line.store_le64(end, u64('.') | (u64(triples[length % 1000]) << 8) | (u64(',') << 32))
  end + 5
}

// This is exact in an F64, so it rounds as to_fixed does.
inline fn put_tenths_cell(edit line: [u8], at: Size, value: F32) -> Size {
  tenths = Size(Int(F64(value) * 10.0 + 0.5))
  end = put_number(edit line, at, tenths / 10)
  line.store_le32(end, u32('.') | ((u32('0') + u32(tenths % 10)) << 8) | (u32(',') << 16))
  end + 3
}

inline fn put_number(edit line: [u8], at: Size, number: Size) -> Size {
  if number < 1000 { return put_numeral(edit line, at, number) }

  thousands = number / 1000
  end = if thousands < 1000 {
    put_numeral(edit line, at, thousands)
  } else {
    put_large_number(edit line, at, thousands)
  }

  line.store_le32(end, triples[number % 1000])
  end + 3
}

inline fn put_numeral(edit line: [u8], at: Size, number: Size) -> Size {
  require number < 1000

  line.store_le32(at, numerals[number])
  at + (numerals[number] >> 24)
}

fn put_large_number(edit line: [u8], at: Size, number: Size) -> Size {
  hint.no_inline()
  text = "{number}"
  line[at..at + text.size].copy_from(text)
  at + text.size
}
