import ./fixtures { example_shot, shot_header }

fn parse_changed(at: Size, bytes: [u8]) -> Shot {
  var header = shot_header(example_shot())
  header[at..at + bytes.size].copy_from(bytes)
  parse_shot(header, 1000)
}

test "the file's header gives the number of shots" {
  expect parse_file_header(concat(["WELDSCN1", [2, 1, 0, 0]])) == 258
  expect parse_file_header(concat(["WELDSCN1", [2, 1, 0]])) fails :cut_short
  expect parse_file_header(concat(["WELDSCN2", [2, 1, 0, 0]])) fails :not_a_scan
  expect parse_file_header([]) fails :not_a_scan
}

test "a shot's fields are where README.md says" {
  header: List<u8> = [1, 2, 0, 0, 0xfe, 0xff, 0xff, 0xff, 3, 0, 0, 0, 4, 1, 0, 0, 5, 1, 66, 'L']
  expect parse_shot(header, 1000) == Shot {
    around_um: 513,
    probe_um: -2,
    start_ps: 3000,
    interval_ps: 260,
    sample_count: 261,
    contact_percent: 66,
    facing: :left,
  }
}

test "a shot reads back, unless it ends too late" (any_shot: Shot) {
  shot = Shot { ..any_shot, start_ps: any_shot.start_ps / 1000 * 1000 }
  if shot.start_ps + shot.interval_ps * shot.sample_count <= 5_000_000_000 {
    expect parse_shot(shot_header(shot), 1_000_000) == shot
  } else {
    expect parse_shot(shot_header(shot), 1_000_000) fails :too_late
  }
}

test "a second lap counts from the datum, and a third is refused" {
  expect parse_changed(0, u32(999_999).le_bytes()).around_um == 999_999
  expect parse_changed(0, u32(1_000_000).le_bytes()).around_um == 0
  expect parse_changed(0, u32(1_999_999).le_bytes()).around_um == 999_999
  expect parse_changed(0, u32(2_000_000).le_bytes()) fails :past_second_lap
}

test "each bad field is refused" {
  expect parse_changed(4, u32(2_000_001).le_bytes()) fails :probe_too_far
  expect parse_changed(4, u32.wrap(-2_000_001).le_bytes()) fails :probe_too_far
  expect parse_changed(8, u32(5_000_000).le_bytes()) fails :too_late
  expect parse_changed(12, [0, 0, 0, 0]) fails :no_interval
  expect parse_changed(18, [101]) fails :bad_contact
  expect parse_changed(19, "r") fails :bad_facing
  expect parse_shot(shot_header(example_shot())[..19], 1000) fails :cut_short
}
