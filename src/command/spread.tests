// Which echoes the command puts down to beam spread.
import server/scenarios { CommandResult, read_file, run_command }
import ../fixtures { Pulse, scan_file }
import ../main { expect_report, run_on, with_tool }
import ../scan { Facing, Shot }
import ./pipes { loud_shot, near_um, quiet_laps, second_strip_um }

// The thin pipe with a cap and a root. Any `spread_deg` is JSON.
fn beaded_pipe(spread_deg: Str? = "8", circumference_mm: Int = 8) -> Text {
  setting = spread_deg.map(it => `"beam_spread_deg": ` + "{it},") else ""
  """
    \{"wall_mm": 12, "circumference_mm": {circumference_mm}, "beam_angle_deg": 45, {setting}
     "outline": [\{"depth_mm": 0, "left_mm": -7, "right_mm": 7},
                 \{"depth_mm": 12, "left_mm": -1, "right_mm": 1}],
     "cap": \{"left_mm": -8, "right_mm": 8, "height_mm": 1.5},
     "root": \{"left_mm": -4, "right_mm": 4, "height_mm": 1},
     "reference_curve": [\{"path_mm": 10, "amplitude": 30000}, \{"path_mm": 45, "amplitude": 30000}],
     "beam_width_mm": 4, "reporting_level_percent": 30, "min_contact_percent": 60,
     "one_side_is_enough": true}
    """
}

// The root, and the same reflector from 3.5 and 6.6 mm farther back.
fn root_and_spread() -> List<Pulse> {
  [loud_shot(9792, 34, 24_672), loud_shot(13_312, 39, 20_560), loud_shot(16_384, 44, 10_280)]
}

fn mirrored(shots: [Pulse]) -> List<Pulse> {
  shots.map(((shot, amplitudes)) => {
    facing: Facing = if shot.facing is :left { :right } else { :left }
    (Shot { ..shot, probe_um: -shot.probe_um, facing }, amplitudes)
  })
}

fn expect_spread(shots: [Pulse], count: Int, exit_code: u8) {
  result = run_on(beaded_pipe(), quiet_laps() + shots)
  expect result.stdout.contains("\nPut down to beam spread: {count}\n")
  expect result.exit_code == exit_code
}

test "the root's weaker echoes from farther back are beam spread, and aren't suspect"
    with scenarios {
  expected = """
    Shots: 9
    Samples: 576
    Above 30.0% of the reference: 3
    Put down to beam spread: 2

    Cross-section (mm), from offset -17 to 17
    outer -------------------^^^^^^^^^^^^^^^^^^^^^^^^^^^^^^^^^^-------------------
      0.5                       ............................
      1.5                        ..........................
      2.5                         ........................
      3.5                          ......................
      4.5                           ....................
      5.5                            ..................
      6.5                             ................
      7.5                              ......:.......
      8.5                               ............
      9.5                                ..:.......
     10.5                                 ........
     11.5                              o   ......
    inner ----------------------------vvvvvvvvvvvvvvvv----------------------------
    1-9 or # likely flaw   o weld shape   ~ probe noise   . weld   ^ cap   v root
    : beam spread

    Findings (mm)
    #  kind         zone at peak      around         depth        offset   peak  samples
    1  weld shape   root bead     2.1 to 2.1  11.2 to 11.2  -3.0 to -3.0  82.2%        1
    2  beam spread  fusion face   2.1 to 2.1    7.5 to 9.4  -1.3 to -0.1  68.5%        2

    Around the pipe (mm)
    from  to  status
       0   8  clear

    CLEAR all the way around.

    """
  result = run_on(beaded_pipe(), quiet_laps() + root_and_spread())
  expect result == CommandResult { exit_code: 0, stdout: expected }
}

test "--samples names the bead sample that explains each spread sample" with scenarios {
  with_tool(beaded_pipe(), () => {
    _ = run_command("setup - --samples list", input: scan_file(quiet_laps() + root_and_spread()))
    expect read_file("list") == """
      finding,shot,sample,around_mm,depth_mm,offset_mm,strength_percent,zone,bead_shot,bead_sample
      1,6,34,2.144,11.238,-2.970,82.2,root_bead,,
      2,7,39,2.144,9.361,-1.327,68.5,fusion_face,6,34
      2,8,44,2.144,7.484,-0.132,34.3,weld_body,6,34

      """
  })
}

test "without the setting, they're a likely flaw" with scenarios {
  expect_report(beaded_pipe(spread_deg: none), quiet_laps() + root_and_spread(), 1, """
    Shots: 9
    Samples: 576
    Above 30.0% of the reference: 3
      7.5                              ......1.......
      9.5                                ..1.......
     11.5                              o   ......
    1  likely flaw  fusion face   2.1 to 2.1    7.5 to 9.4  -1.3 to -0.1  68.5%        2
    2  weld shape   root bead     2.1 to 2.1  11.2 to 11.2  -3.0 to -3.0  82.2%        1
       0   5  SUSPECT
       5   8  clear
    NOT CLEAR: 5 mm suspect, 0 mm with poor contact, 0 mm not examined.
    """)
}

test "without the root's own echo, they're a likely flaw" with scenarios {
  expect_report(beaded_pipe(), quiet_laps() + root_and_spread()[1..], 1, """
    Shots: 8
    Samples: 512
    Above 30.0% of the reference: 2
    Put down to beam spread: 0
      7.5                              ......1.......
      9.5                                ..1.......
    : beam spread
    1  likely flaw  fusion face   2.1 to 2.1  7.5 to 9.4  -1.3 to -0.1  68.5%        2
       0   5  SUSPECT
       5   8  clear
    NOT CLEAR: 5 mm suspect, 0 mm with poor contact, 0 mm not examined.
    """)
}

test "an echo that's too strong, too far off the axis or too early is a likely flaw"
    with scenarios {
  shots = quiet_laps() + [
    loud_shot(9792, 34, 24_672),
    loud_shot(13_312, 39, 26_728),
    loud_shot(16_384, 44, 14_392),
    loud_shot(22_016, 53, 10_280),
    loud_shot(11_776, 31, 12_336),
    loud_shot(13_312, 39, 16_448, around_um: 3072),
  ]
  expect_report(beaded_pipe(), shots, 1, """
    Shots: 12
    Samples: 768
    Above 30.0% of the reference: 6
    Put down to beam spread: 1
      4.5                           ..............1.....
      7.5                              ......1.......
      9.5                                ..1.......
     11.5                              o   ...1..
    : beam spread
    1  likely flaw  fusion face   2.1 to 2.1   4.1 to 11.6   -1.3 to 2.1  89.1%        4
    2  weld shape   root bead     2.1 to 2.1  11.2 to 11.2  -3.0 to -3.0  82.2%        1
    3  beam spread  fusion face   3.1 to 3.1    9.4 to 9.4  -1.3 to -1.3  54.8%        1
       0   5  SUSPECT
       5   8  clear
    NOT CLEAR: 5 mm suspect, 0 mm with poor contact, 0 mm not examined.
    """)
}

test "a bead sample only explains echoes within half a beam, even across the datum" with scenarios {
  shots = [
    loud_shot(9792, 34, 24_672, around_um: 31_232),
    loud_shot(13_312, 39, 20_560, around_um: 1024),
    loud_shot(13_312, 39, 16_448, around_um: 2560),
    loud_shot(13_312, 39, 20_560, around_um: 16_384),
  ]
  expect_report(beaded_pipe(circumference_mm: 32), shots, 1, """
    Shots: 4
    Samples: 256
    Above 30.0% of the reference: 4
    Put down to beam spread: 1
      9.5                                ..2.......
     11.5                              o   ......
    : beam spread
    1  likely flaw  fusion face     2.6 to 2.6    9.4 to 9.4  -1.3 to -1.3  54.8%        1
    2  likely flaw  fusion face   16.4 to 16.4    9.4 to 9.4  -1.3 to -1.3  68.5%        1
    3  weld shape   root bead     31.2 to 31.2  11.2 to 11.2  -3.0 to -3.0  82.2%        1
    4  beam spread  fusion face     1.0 to 1.0    9.4 to 9.4  -1.3 to -1.3  68.5%        1
       0   5  SUSPECT
       5  14  NOT EXAMINED
      14  19  SUSPECT
      19  32  NOT EXAMINED
    NOT CLEAR: 10 mm suspect, 0 mm with poor contact, 22 mm not examined.
    """)
}

// The reference is 30,000, so the last two echoes are on either side of 100%.
test "spread takes good contact in both shots, and a strength under 100%" with scenarios {
  shots = [
    loud_shot(9792, 34, 24_672, around_um: 4096),
    loud_shot(13_312, 39, 20_560, around_um: 4096, contact_percent: 40),
    loud_shot(9792, 34, 24_672, around_um: 12_288, contact_percent: 40),
    loud_shot(13_312, 39, 20_560, around_um: 12_288),
    loud_shot(9792, 34, 32_382, around_um: 20_480),
    loud_shot(13_312, 39, 31_354, around_um: 20_480),
    loud_shot(9792, 34, 32_382, around_um: 28_672),
    loud_shot(13_312, 39, 28_784, around_um: 28_672),
  ]
  expect_report(beaded_pipe(circumference_mm: 32), shots, 1, """
    Shots: 8
    Samples: 512
    Above 30.0% of the reference: 8
    Put down to beam spread: 1
      9.5                                ..3.......
     11.5                              o   ......
    : beam spread
    1  likely flaw  fusion face     4.1 to 4.1    9.4 to 9.4  -1.3 to -1.3   68.5%        1
    2  likely flaw  fusion face   12.3 to 12.3    9.4 to 9.4  -1.3 to -1.3   68.5%        1
    3  likely flaw  fusion face   20.5 to 20.5    9.4 to 9.4  -1.3 to -1.3  104.5%        1
    4  weld shape   root bead       4.1 to 4.1  11.2 to 11.2  -3.0 to -3.0   82.2%        1
    5  weld shape   root bead     12.3 to 12.3  11.2 to 11.2  -3.0 to -3.0   82.2%        1
    6  weld shape   root bead     20.5 to 20.5  11.2 to 11.2  -3.0 to -3.0  107.9%        1
    7  weld shape   root bead     28.7 to 28.7  11.2 to 11.2  -3.0 to -3.0  107.9%        1
    8  beam spread  fusion face   28.7 to 28.7    9.4 to 9.4  -1.3 to -1.3   95.9%        1
       0   2  NOT EXAMINED
       2   7  SUSPECT, and poor contact
       7  10  NOT EXAMINED
      10  15  SUSPECT, and poor contact
      15  18  NOT EXAMINED
      18  23  SUSPECT
      23  27  NOT EXAMINED
      27  30  clear
      30  32  NOT EXAMINED
    NOT CLEAR: 15 mm suspect, 10 mm with poor contact, 14 mm not examined.
    """)
}

test "the cap explains an echo that came before it on standard input" with scenarios {
  shots = [loud_shot(25_856, 75, 16_448), loud_shot(near_um, 0, 20_560, around_um: second_strip_um)]
    + quiet_laps()
    + [loud_shot(19_808, 66, 22_616)]
  expect_report(beaded_pipe(), shots, 0, """
    Shots: 9
    Samples: 608
    Above 30.0% of the reference: 3
    Put down to beam spread: 1
      0.5                       ...o........................               ~
      4.5                           .....:..............
    : beam spread
    1  weld shape   cap bead      2.1 to 2.1  0.8 to 0.8  -5.0 to -5.0  75.4%        1
    2  beam spread  weld body     2.1 to 2.1  4.2 to 4.2  -2.3 to -2.3  54.8%        1
    3  probe noise  wedge         6.1 to 6.1  0.0 to 0.0  14.1 to 14.1  68.5%        1
       0   8  clear
    CLEAR all the way around.
    """)
}

test "spread is found from either side, but a bead sample only explains its own side's"
    with scenarios {
  (right, left) = (root_and_spread(), mirrored(root_and_spread()))
  expect_spread(left, 2, 0)
  expect_spread(right + left, 4, 0)
  expect_spread(right[..1] + left[1..], 0, 1)
  expect_spread(left[..1] + right[1..], 0, 1)
}

// The last sees the one before it 5° off its axis, and the root 11° off, and is over half of
// either.
test "spread doesn't explain more spread" with scenarios {
  expect_spread(root_and_spread()[..2] + [loud_shot(16_384, 44, 14_392)], 1, 1)
}

// The crack is on the centerline. The root echoes from just beyond it, but only to the right.
test "a weak root crack beside a stronger bead is only found from the other side" with scenarios {
  from_right = [loud_shot(11_500, 34, 27_000), loud_shot(12_762, 34, 15_000)]
  from_left = [loud_shot(-12_762, 34, 15_000)]
  expect_spread(from_right, 1, 0)
  expect_spread(from_right[..] + from_left, 1, 1)
}

test "a root crack that's as strong as the reference is found beside any bead" with scenarios {
  expect_spread([loud_shot(11_500, 34, 65_535), loud_shot(12_762, 34, 30_000)], 0, 1)
}

test "a spread of more than 10 degrees is refused" with scenarios {
  result = run_on(beaded_pipe("10.5"), quiet_laps())
  expect result.exit_code == 2 and result.stdout == ""
  expect result.stderr.contains("beam_spread_deg")
}
