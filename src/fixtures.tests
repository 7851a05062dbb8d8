// Setups, shots and scan files for the tests of several modules.
import ./scan { Shot }
import ./setup { Setup }

pub const example_json: Str = embed "../examples/setup.json"

// A 20 mm wall with a V-shaped weld, and a 60° probe whose wedge delays each echo by 5 µs.
pub fn example_setup() -> Setup {
  setup.parse(example_json) catch e { panic("{e}") }
}

// A shot at the datum, 30 mm to the left of the weld. With the example's setup, sample n has a path
// of n × 0.081 mm.
pub fn example_shot() -> Shot {
  Shot {
    around_um: 0,
    probe_um: -30_000,
    facing: :right,
    contact_percent: 90,
    start_ps: 5_000_000,
    interval_ps: 50_000,
    sample_count: 1400,
  }
}

pub fn shot_header(shot: Shot) -> List<u8> {
  var bytes = List<u8>()
  bytes.put_le32(u32(shot.around_um))
  bytes.put_le32(u32.wrap(shot.probe_um))
  bytes.put_le32(u32(shot.start_ps / 1000))
  bytes.put_le32(u32(shot.interval_ps))
  bytes.put_le16(shot.sample_count)
  bytes.push(u8(shot.contact_percent))
  bytes.push(if shot.facing is :left { 'L' } else { 'R' })
  bytes
}
