// When the command counts a stretch as examined, and what it says was never reached.
import server/scenarios { CommandResult }
import ../fixtures { Pulse, small_pipe }
import ../main { expect_ending, run_on }
import ../scan { Facing }
import ./pipes {
  far_um, first_strip_um, loud_amplitude, loud_shot, middle_um, near_um, quiet_shots,
  second_strip_um, thin_laps, thin_pipe,
}

const all_clear = "   0   8  clear\n\nCLEAR all the way around."

fn none_examined(lines: [Str]) -> Text {
  verdict = "NOT CLEAR: 0 mm suspect, 0 mm with poor contact, 8 mm not examined."
  "   0   8  NOT EXAMINED\n\n{lines.join("\n")}\n{verdict}"
}

// Between them, these two standoffs reach both faces, and pass either side of the root.
fn rootless_laps() -> List<Pulse> { thin_laps([8032, 16_128]) }

fn silenced(shots: [Pulse]) -> List<Pulse> {
  shots.map(((shot, amplitudes)) => (shot, List.filled(amplitudes.size, u16(0))))
}

test "a scan with no shots isn't clear" with scenarios {
  result = run_on(small_pipe(), [])
  expect result.exit_code == 1 and result.stdout.ends_with("20 mm not examined.\n")
}

test "a scan with no shots gets a whole report, with every check point never reached"
    with scenarios {
  expected = """
    Shots: 0
    Samples: 0
    Above 50.0% of the reference: 0

    Cross-section (mm), from offset -16 to 16
    outer ------------------------------------------------------------------------
      0.5                      ..............................
      1.4                       ............................
      2.3                        ..........................
      3.2                         ........................
      4.2                          ......................
      5.1                           ....................
      6.0                            ..................
      6.9                             ................
      7.8                              ..............
      8.8                               ............
      9.7                                ..........
     10.6                                 ........
     11.5                                  ......
    inner ------------------------------------------------------------------------
    1-9 or # likely flaw   o weld shape   ~ probe noise   . weld   ^ cap   v root

    No findings.

    Around the pipe (mm)
    from  to  status
       0   8  NOT EXAMINED

    Never reached from either side: the left face at 2.0, 6.0, 10.0 mm deep.
    Never reached from either side: the right face at 2.0, 6.0, 10.0 mm deep.
    Never reached from either side: the root.
    NOT CLEAR: 0 mm suspect, 0 mm with poor contact, 8 mm not examined.

    """
  expect run_on(thin_pipe(), []) == CommandResult { exit_code: 1, stdout: expected }
}

test "a gap between two shots' strips isn't clear" with scenarios {
  narrow = small_pipe().replace(`"beam_width_mm": 4`, `"beam_width_mm": 3`)
  result = run_on(narrow, quiet_shots())
  expect result.exit_code == 1
  expect result.stdout.contains("   1   3  clear\n   3   5  NOT EXAMINED\n")
}

test "a weld that was scanned from one side is only clear if the setup allows it" with scenarios {
  facing = each(Facing.all)
  one_side = quiet_shots().filter(it => it.0.facing == facing)
  result = run_on(small_pipe(), one_side)
  expect result.exit_code == 1 and result.stdout.contains("   0  20  NOT EXAMINED\n")

  lax = small_pipe().replace(`"wall_mm"`, `"one_side_is_enough": true, "wall_mm"`)
  expect run_on(lax, one_side).exit_code == 0
}

// From there, the first samples are within the tolerance of the right-hand face.
test "a probe that's turned away from the weld doesn't stand in for its other side" with scenarios {
  var shots = quiet_shots()
  for edit shot in shots {
    if shot.0.facing is :right { shot.0.probe_um = 11_500 }
  }

  result = run_on(small_pipe(), shots)
  expect result.exit_code == 1 and result.stdout.contains("   0  20  NOT EXAMINED\n")
}

test "each side has to reach every check point" with scenarios {
  strict = thin_pipe(one_side_is_enough: false)
  expect_ending(strict, thin_laps([near_um, middle_um]), 1, none_examined([
    "Never reached from the left: the left face at 2.0, 6.0, 10.0 mm deep.",
    "Never reached from the left: the right face at 2.0, 6.0, 10.0 mm deep.",
    "Never reached from the left: the root.",
    "Never reached from the right: the right face at 2.0 mm deep.",
  ]))

  shots = thin_laps([near_um, middle_um, far_um, -near_um, -middle_um, -far_um])
  expect_ending(strict, shots[..10], 1, none_examined([
    "Never reached from the left: the left face at 2.0 mm deep.",
  ]))
  expect_ending(strict, shots, 0, all_clear)
}

test "if one side is enough, the two can share the check points" with scenarios {
  expect_ending(thin_pipe(), thin_laps([near_um, -near_um]), 0, all_clear)
}

// From 32 mm, the beam passes 1.96 mm from the near face's check point at 14 mm.
test "a weld that was scanned from just one standoff isn't clear" with scenarios {
  one_standoff = quiet_shots().filter(it => it.0.probe_um.abs() == 32_000)
  result = run_on(small_pipe(), one_standoff)
  expect result.exit_code == 1 and result.stdout.contains("   0  20  NOT EXAMINED\n")
  expect result.stdout.ends_with("""

    Never reached from the left: the left face at 2.0, 6.0, 10.0 mm deep.
    Never reached from the left: the right face at 2.0, 6.0, 10.0, 14.0 mm deep.
    Never reached from the right: the left face at 2.0, 6.0, 10.0, 14.0 mm deep.
    Never reached from the right: the right face at 2.0, 6.0, 10.0 mm deep.
    NOT CLEAR: 0 mm suspect, 0 mm with poor contact, 20 mm not examined.

    """)
}

test "the check points that one standoff can't reach are listed" with scenarios {
  expect_ending(thin_pipe(), thin_laps([near_um]), 1, none_examined([
    "Never reached from either side: the right face at 2.0, 6.0 mm deep.",
  ]))
}

test "a point that's reached only part of the way around isn't listed" with scenarios {
  expect_ending(thin_pipe(), thin_laps([near_um, middle_um, far_um])[..5], 1, """
       0   1  NOT EXAMINED
       1   4  clear
       4   8  NOT EXAMINED

    NOT CLEAR: 0 mm suspect, 0 mm with poor contact, 5 mm not examined.
    """)
}

test "a sample beyond the reference curve reaches nothing" with scenarios {
  shots = thin_laps([near_um, middle_um, far_um])
  expect_ending(thin_pipe(last_path_mm: 28), shots, 1, none_examined([
    "Never reached from either side: the left face at 2.0 mm deep.",
    "Never reached from either side: the right face at 2.0 mm deep.",
  ]))
}

test "a weld whose root was never reached isn't clear" with scenarios {
  expect_ending(thin_pipe(), rootless_laps(), 1, none_examined([
    "Never reached from either side: the root.",
  ]))
}

test "a root that was reached in one place is still needed in the others" with scenarios {
  expect_ending(thin_pipe(), rootless_laps() + [loud_shot(12_032, 31, loud_amplitude)], 1, """
       0   5  SUSPECT
       5   8  NOT EXAMINED

    NOT CLEAR: 5 mm suspect, 0 mm with poor contact, 3 mm not examined.
    """)
}

test "the root is midway between the faces, and needn't be on the centerline" with scenarios {
  lopsided = thin_pipe().replace(`"right_mm": 1}`, `"right_mm": 5}`)
  shots = thin_laps([8032, 16_128, middle_um]).filter(it => it.0.around_um == first_strip_um)
    + thin_laps([3840, 10_496, 18_176, middle_um]).filter(it => it.0.around_um == second_strip_um)
  expect_ending(lopsided, shots, 1, """
       0   1  NOT EXAMINED
       1   4  clear
       4   8  NOT EXAMINED

    NOT CLEAR: 0 mm suspect, 0 mm with poor contact, 5 mm not examined.
    """)
}

test "a shot with poor contact reaches nothing, and warnings come first" with scenarios {
  var shots = thin_laps([near_um, middle_um, far_um])
  shots[0].1[32] = loud_amplitude
  shots[3].0.contact_percent = 59
  expect_ending(thin_pipe(), [0, 1, 3, 4].map(i => shots[i]), 1, """
       0   1  SUSPECT, and poor contact
       1   4  SUSPECT
       4   5  SUSPECT, and poor contact
       5   8  POOR CONTACT

    Never reached from either side: the right face at 6.0 mm deep.
    NOT CLEAR: 5 mm suspect, 5 mm with poor contact, 0 mm not examined.
    """)
}

test "a dead channel clears nothing" with scenarios {
  result = run_on(small_pipe(), silenced(quiet_shots()))
  expect result.exit_code == 1 and result.stdout.contains("   0  20  NOT EXAMINED\n")
}

test "a silent shot reaches nothing" with scenarios {
  shots = thin_laps([near_um]) + silenced(thin_laps([middle_um])) + thin_laps([far_um])
  expect_ending(thin_pipe(), shots, 1, none_examined([
    "Never reached from either side: the right face at 6.0 mm deep.",
  ]))
}

test "one sample above 0 is enough, and a silent shot spoils no strip" with scenarios {
  var faint = silenced(thin_laps([far_um]))
  for edit shot in faint { shot.1[63] = 1 }
  shots = thin_laps([near_um, middle_um]) + faint + silenced(thin_laps([middle_um])[..1])
  expect_ending(thin_pipe(), shots, 0, all_clear)
}
