// The scan file's format, which README.md sets out. A scan is a series of shots. A shot is one
// pulse from the probe, with the evenly spaced samples of what came back.
must not panic

import ./setup { Circumference }

pub const magic = "WELDSCN1"
pub const file_header_size = 12
pub const shot_header_size = 20
pub const max_shot_size = shot_header_size + 2 * Int(u16.max_value())

// Sound covers at most 17.5 m of path in this time. Within that and the probe's range, an F32 holds
// an offset to 0.002 mm.
const max_time_ps = 5_000_000_000
const max_probe_um = 2_000_000

pub type Time = Int where 0 <= it <= max_time_ps
pub type Interval = Int where 1 <= it <= u32.max_value()
pub type Position = Int where 0 <= it < 1_000_000_000
pub type ProbeOffset = Int where -max_probe_um <= it <= max_probe_um
pub type Contact = Int where 0 <= it <= 100

pub table Facing | sign: Int {
  left           | -1
  right          | 1
}

// All about a shot except its amplitudes, which are 2 bytes each and follow it in the file.
pub data Shot {
  around_um: Position,
  probe_um: ProbeOffset,
  facing: Facing,
  contact_percent: Contact,
  start_ps: Time,
  interval_ps: Interval,
  sample_count: u16,
}

pub fn Shot.size_in_file(self) -> Size { shot_header_size + 2 * Int(@sample_count) }

pub fn Shot.faces_centerline(self) -> Bool { @probe_um * @facing.sign < 0 }

// Leaves out what has no bearing on which check points a shot sweeps.
pub fn Shot.aim(self) -> Shot { Shot { ..self, around_um: 0, contact_percent: 0 } }

pub table Problem | message: LogLine {
  not_a_scan      | "it doesn't begin with WELDSCN1, so it isn't a scan"
  cut_short       | "the file is cut short"
  extra_bytes     | "there are more bytes after the last shot that its header counts"
  past_second_lap | "its position is two or more laps around the pipe: check circumference_mm"
  probe_too_far   | "the probe is more than 2 m from the weld"
  bad_facing      | "facing must be L or R"
  bad_contact     | "contact must be from 0 to 100"
  no_interval     | "the interval between samples is 0"
  too_late        | "its samples go on for more than 5 ms after the pulse"
}

// Returns the number of shots in the file.
pub fn parse_file_header(bytes: [u8]) -> u32 {
  claim if succeeds { is_file_header(bytes, result) }

  if not bytes.starts_with(magic) { fail Problem.not_a_scan }
  bytes.le32(magic.size) else fail Problem.cut_short
}

// A scanner runs on past the datum to overlap its start, so a second lap counts from 0 again.
pub fn parse_shot(bytes: [u8], circumference_mm: Circumference) -> Shot {
  claim if succeeds { result.around_um < 1000 * circumference_mm }
  claim if succeeds {
    bytes.size >= shot_header_size
      and is_header_of(bytes[..shot_header_size], result, circumference_mm)
  }

  if bytes.size < shot_header_size { fail Problem.cut_short }

  lap_um = 1000 * circumference_mm
  traveled_um = Int(bytes.load_le32(0))
  if traveled_um >= 2 * lap_um { fail Problem.past_second_lap }
  around_um = if traveled_um >= lap_um { traveled_um - lap_um } else { traveled_um }
  probe_um = ProbeOffset.of(i32.wrap(bytes.load_le32(4))) else fail Problem.probe_too_far

  start_ps = 1000 * Int(bytes.load_le32(8))
  interval_ps = Interval.of(bytes.load_le32(12)) else fail Problem.no_interval
  sample_count = bytes.load_le16(16)
  if start_ps + interval_ps * sample_count > max_time_ps { fail Problem.too_late }

  contact_percent = Contact.of(bytes[18]) else fail Problem.bad_contact
  facing: Facing = match bytes[19] {
    'L' => :left
    'R' => :right
    else => fail Problem.bad_facing
  }

  Shot { around_um, probe_um, facing, contact_percent, start_ps, interval_ps, sample_count }
}

pub spec fn is_file_header(file: [u8], shot_count: Int) -> Bool {
  file.size >= file_header_size
    and file[..8] == "WELDSCN1".bytes
    and shot_count == little_endian(file[8..12])
}

// A shot with its amplitudes, as the claims know it.
pub spec data Trace { shot: Shot, amplitudes: List<u8> }

pub spec fn Trace.is_silent(self) -> Bool {
  every byte in @amplitudes { byte == 0 }
}

// The header has this shot, as README.md lays it out.
pub spec fn is_header_of(header: [u8], shot: Shot, circumference_mm: Int) -> Bool {
  header.size == shot_header_size
    and shot.around_um < 1000 * circumference_mm
    and shot.start_ps + shot.interval_ps * shot.sample_count <= max_time_ps
    and (shot.around_um == little_endian(header[..4])
      or shot.around_um + 1000 * circumference_mm == little_endian(header[..4]))
    and shot.probe_um.floor_mod(1 << 32) == little_endian(header[4..8])
    and shot.start_ps == 1000 * little_endian(header[8..12])
    and shot.interval_ps == little_endian(header[12..16])
    and shot.sample_count == little_endian(header[16..18])
    and shot.contact_percent == header[18]
    and header[19] == if shot.facing is :left { 'L' } else { 'R' }
}

pub spec fn size_of(traces: [Trace]) -> Int {
  claim result >= 0

  traces.sum(trace => shot_header_size + trace.amplitudes.size)
}

// The file has these shots, one right after another, from offset `start` on.
pub spec fn has_shots(file: [u8], start: Int, traces: [Trace], circumference_mm: Int) -> Bool {
  last = traces.last() else return true
  earlier = traces[..traces.size - 1]
  has_shots(file, start, earlier, circumference_mm)
    and has_shot(file, start + size_of(earlier), last, circumference_mm)
}

pub spec fn has_shot(file: [u8], at: Int, trace: Trace, circumference_mm: Int) -> Bool {
  opaque
  middle = at + shot_header_size
  end = middle + 2 * trace.shot.sample_count
  0 <= at
    and end <= file.size
    and is_header_of(file[at..middle], trace.shot, circumference_mm)
    and file[middle..end] == trace.amplitudes
}

pub proof fn has_both(
  file: [u8],
  start: Int,
  traces: [Trace],
  more: [Trace],
  circumference_mm: Int,
) {
  claim if has_shots(file, start, traces, circumference_mm)
      and has_shots(file, start + size_of(traces), more, circumference_mm) {
    has_shots(file, start, traces + more, circumference_mm)
  }

  if more.size > 0 {
    has_both(file, start, traces, more[..more.size - 1], circumference_mm)
  }
}
