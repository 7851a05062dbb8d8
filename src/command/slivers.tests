// How the command joins slivers.
import server/scenarios { read_file, run_command, write_file }
import ../fixtures { Pulse, scan_file, small_pipe }
import ../main { expect_ending, refusal, run_on, with_tool }
import ../scan { Shot }
import ./pipes {
  far_um, first_strip_um, loud_amplitude, loud_shot, middle_um, near_um, quiet_amplitude,
  second_strip_um, thin_laps, thin_pipe,
}

// The thin pipe, with room for several stretches.
fn patchy_pipe(join_under_mm: Int?, circumference_mm: Int = 48) -> Text {
  setting = join_under_mm.map(mm => `"join_under_mm": ` + "{mm}, ") else ""
  thin_pipe(circumference_mm: circumference_mm).replace(`"wall_mm"`, setting + `"wall_mm"`)
}

fn patchy_laps() -> List<Pulse> {
  thin_laps([near_um, middle_um, far_um])
    .filter(it => it.0.around_um == first_strip_um)
    .flat_map(it => {
      List.filled_by(16, i => (Shot { ..it.0, around_um: 3000 * i }, it.1))
    })
}

// Positions are in micrometers. Each of these shots, and each flaw, marks 5 mm.
fn poor_shots(positions: [Int]) -> List<Pulse> {
  positions.map(around_um => loud_shot(near_um, 0, quiet_amplitude, around_um, contact_percent: 20))
}

fn flaws(positions: [Int]) -> List<Pulse> {
  positions.map(around_um => loud_shot(near_um, 28, loud_amplitude, around_um))
}

test "a clear sliver between two stretches of poor contact is joined into them" with scenarios {
  expect_ending(patchy_pipe(5), patchy_laps() + poor_shots([10_500, 17_500]), 1, """
       0   8  clear
       8  20  POOR CONTACT
      20  48  clear

    NOT CLEAR: 0 mm suspect, 12 mm with poor contact, 0 mm not examined.
    """)
}

test "a stretch of exactly join_under_mm isn't a sliver" with scenarios {
  expect_ending(patchy_pipe(3), patchy_laps() + poor_shots([10_500, 17_500, 73_500]), 1, """
       0   8  clear
       8  20  POOR CONTACT
      20  23  clear
      23  28  POOR CONTACT
      28  48  clear

    NOT CLEAR: 0 mm suspect, 17 mm with poor contact, 0 mm not examined.
    """)
}

test "suspect stretches take in a sliver, but are never slivers themselves" with scenarios {
  expect_ending(patchy_pipe(8), patchy_laps() + flaws([10_500, 18_500, 82_500]), 1, """
       0   8  clear
       8  21  SUSPECT
      21  32  clear
      32  37  SUSPECT
      37  48  clear

    NOT CLEAR: 18 mm suspect, 0 mm with poor contact, 0 mm not examined.
    """)
}

test "a sliver between different statuses stays" with scenarios {
  expect_ending(patchy_pipe(4), patchy_laps() + poor_shots([17_500]) + flaws([10_500]), 1, """
       0   8  clear
       8  13  SUSPECT
      13  15  clear
      15  20  POOR CONTACT
      20  48  clear

    NOT CLEAR: 5 mm suspect, 5 mm with poor contact, 0 mm not examined.
    """)
}

test "a sliver across the datum is joined, and the stretch is still two rows" with scenarios {
  expect_ending(patchy_pipe(4), patchy_laps() + poor_shots([3584, 91_500]), 1, """
       0   6  POOR CONTACT
       6  41  clear
      41  48  POOR CONTACT

    NOT CLEAR: 0 mm suspect, 13 mm with poor contact, 0 mm not examined.
    """)
}

test "two short rows at the datum aren't a sliver if they add up to the limit" with scenarios {
  expect_ending(patchy_pipe(4), patchy_laps() + poor_shots([4608, 91_500, 11_520]), 1, """
       0   2  clear
       2  14  POOR CONTACT
      14  41  clear
      41  46  POOR CONTACT
      46  48  clear

    NOT CLEAR: 0 mm suspect, 17 mm with poor contact, 0 mm not examined.
    """)
}

test "the shortest slivers are joined first" with scenarios {
  expect_ending(patchy_pipe(12), poor_shots([10_500, 17_500, 73_500, 29_500, 81_500]), 1, """
       0   8  NOT EXAMINED
       8  36  POOR CONTACT
      36  48  NOT EXAMINED

    Never reached from either side: the left face at 2.0, 6.0, 10.0 mm deep.
    Never reached from either side: the right face at 2.0, 6.0, 10.0 mm deep.
    Never reached from either side: the root.
    NOT CLEAR: 0 mm suspect, 28 mm with poor contact, 20 mm not examined.
    """)
}

test "a join_under_mm of 0 is refused" with scenarios {
  result = run_on(patchy_pipe(0), patchy_laps())
  expect result == refusal(`setup: "join_under_mm": must be 1 to 100`)
}

test "joining doesn't pass a weld that has a little poor contact" with scenarios {
  expect_ending(patchy_pipe(10), patchy_laps() + poor_shots([10_500]), 1, """
       0   8  clear
       8  13  POOR CONTACT
      13  48  clear

    NOT CLEAR: 0 mm suspect, 5 mm with poor contact, 0 mm not examined.
    """)
}

test "joining doesn't pass a weld that has a little that wasn't examined" with scenarios {
  expect_ending(patchy_pipe(10), patchy_laps().filter(it => it.0.around_um != 9000), 1, """
       0   8  clear
       8  10  NOT EXAMINED
      10  48  clear

    NOT CLEAR: 0 mm suspect, 0 mm with poor contact, 2 mm not examined.
    """)
}

// The three in the middle would make 18 mm, which is a sliver too.
test "a warning between clear stretches stays, even if all three would be joined" with scenarios {
  setup_json = patchy_pipe(20, circumference_mm: 40)
  shots = [first_strip_um, second_strip_um, 10_000, 13_856, 17_664].flat_map(around_um => {
    [near_um, middle_um, far_um].map(probe_um => loud_shot(probe_um, 0, quiet_amplitude, around_um))
  })

  expect_ending(setup_json, shots + poor_shots([10_000]), 1, """
       0   1  NOT EXAMINED
       1   8  clear
       8  12  POOR CONTACT
      12  19  clear
      19  40  NOT EXAMINED

    NOT CLEAR: 0 mm suspect, 4 mm with poor contact, 22 mm not examined.
    """)
}

test "a sound weld is still clear, though it's shorter than the limit" with scenarios {
  expect_ending(patchy_pipe(100), patchy_laps(), 0, "   0  48  clear\n\nCLEAR all the way around.")
}

// No shot reaches the right face at 2 or 6 mm deep, so the report has a line about that.
test "joining changes only the stretches, the verdict and the picture's band" with scenarios {
  scan = scan_file(flaws([10_500, 18_500]) + poor_shots([30_500, 37_500]))
  with_tool(small_pipe(), () => {
    write_file("plain", patchy_pipe(none))
    write_file("joined", patchy_pipe(4))
    [plain, joined] = ["plain", "joined"].map(name => {
      result = run_command("{name} - --svg svg --samples list", input: scan)
      (some(image), some(list)) = (read_file("svg"), read_file("list")) else panic("they're saved")
      (result.stdout + image + list).lines().map(line => "{line}")
    }) else panic("there are two")

    expect plain.any(line => line.starts_with("Never reached"))
    expect plain.filter(line => not joined.has(line)).join("\n") == """
         8  13  SUSPECT
        13  16  NOT EXAMINED
        16  21  SUSPECT
        28  33  POOR CONTACT
        33  35  NOT EXAMINED
        35  40  POOR CONTACT
      NOT CLEAR: 10 mm suspect, 10 mm with poor contact, 28 mm not examined.
      <text x="60.0" y="32.0" text-anchor="start">NOT CLEAR: 10 mm suspect, 10 mm with poor contact, 28 mm not examined.</text>
      <rect x="287.5" y="505.0" width="52.5" height="26.0" fill="#555555"/>
      <rect x="637.5" y="505.0" width="35.0" height="26.0" fill="#555555"/>
      <rect x="550.0" y="505.0" width="87.5" height="26.0" fill="#fdae61"/>
      <rect x="672.5" y="505.0" width="87.5" height="26.0" fill="#fdae61"/>
      <rect x="200.0" y="505.0" width="87.5" height="26.0" fill="#d7191c"/>
      <rect x="340.0" y="505.0" width="87.5" height="26.0" fill="#d7191c"/>
      """
    expect joined.filter(line => not plain.has(line)).join("\n") == """
         8  21  SUSPECT
        28  40  POOR CONTACT
      NOT CLEAR: 13 mm suspect, 12 mm with poor contact, 23 mm not examined.
      <text x="60.0" y="32.0" text-anchor="start">NOT CLEAR: 13 mm suspect, 12 mm with poor contact, 23 mm not examined.</text>
      <rect x="550.0" y="505.0" width="210.0" height="26.0" fill="#fdae61"/>
      <rect x="200.0" y="505.0" width="227.5" height="26.0" fill="#d7191c"/>
      """
  })
}
