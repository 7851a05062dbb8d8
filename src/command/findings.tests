// Which echoes the command reports, of what kind, and how its report shows them.
import server/scenarios { CommandResult, run_command, write_file }
import ../fixtures { example_shot, scan_file, small_pipe }
import ../main { expect_report, run_on, with_tool }
import ../scan { Shot }
import ./pipes {
  first_strip_um, flawed_shots, loud_amplitude, middle_um, quiet_amplitude, quiet_laps, quiet_shots,
  second_strip_um, thin_pipe, thin_shot,
}

test "a sound weld is clear" with scenarios {
  result = run_on(small_pipe(), quiet_shots())
  expect result.exit_code == 0
  expect result.stdout.contains("No findings.\n")
  expect result.stdout.ends_with("\n   0  20  clear\n\nCLEAR all the way around.\n")
}

test "a flaw, a root echo and poor contact are each reported" with scenarios {
  expected = """
    Shots: 100
    Samples: 9,600
    Above 50.0% of the reference: 3

    Cross-section (mm), from offset -26 to 26
    outer ------------------^^^^^^^^^^^^^^^^^^^^^^^^^^^^^^^^^^^^------------------
      0.8                     ................................
      2.3                      ..............................
      3.8                       ............................
      5.4                         ........................
      6.9                          ......................
      8.5                           ....................
     10.0                            ..................
     11.5                              ..............
     13.1                               ............
     14.6                                ..........
     16.2                                 ........1
     17.7                                   ....
     19.2                                   ....  o
    inner ------------------------------vvvvvvvvvvvv------------------------------
    1-9 or # likely flaw   o weld shape   ~ probe noise   . weld   ^ cap   v root

    Findings (mm)
    #  kind         zone at peak       around         depth      offset    peak  samples
    1  likely flaw  fusion face   6.0 to 10.0  16.6 to 16.6  3.2 to 3.2   91.7%        2
    2  weld shape   root bead      2.0 to 2.0  19.8 to 19.8  3.1 to 3.1  150.9%        1

    Around the pipe (mm)
    from  to  status
       0   4  clear
       4  12  SUSPECT
      12  16  clear
      16  20  POOR CONTACT

    NOT CLEAR: 8 mm suspect, 4 mm with poor contact, 0 mm not examined.

    """
  with_tool(small_pipe(), () => {
    write_file("scan", scan_file(flawed_shots()))
    expect run_command("setup scan") == CommandResult { exit_code: 1, stdout: expected }
  })
}

test "the weld's own shape doesn't make it suspect" with scenarios {
  var shots = quiet_shots()
  shots[5].1[50] = 60_000
  result = run_on(small_pipe(), shots)
  expect result.exit_code == 0 and result.stdout.contains("1  weld shape  root bead")
}

test "a flaw is reported even from a shot with poor contact" with scenarios {
  var shots = quiet_shots()
  shots[1].1[41] = 9000
  shots[1].0.contact_percent = 0
  result = run_on(small_pipe(), shots)
  expect result.stdout.contains("   4   8  SUSPECT, and poor contact\n")
  expect result.stdout.ends_with("4 mm suspect, 4 mm with poor contact, 0 mm not examined.\n")
}

// Samples 49 and 50 are 0.8 mm apart, and only the second is on the root's far side.
test "a flaw isn't hidden by a far louder root echo in the next sample" with scenarios {
  var shots = quiet_shots()
  shots[5].0.probe_um = -33_700
  shots[5].1[49] = 9000
  shots[5].1[50] = 60_000
  result = run_on(small_pipe(), shots)
  expect result.stdout.contains("1  likely flaw") and result.stdout.contains("2  weld shape")
  expect result.stdout.contains("   0   4  SUSPECT\n") and result.exit_code == 1
}

test "probe noise is listed and drawn, but doesn't make its stretch suspect" with scenarios {
  var shots = quiet_shots()
  var noisy = copy shots[5]
  noisy.0.start_ps = 4_000_000
  noisy.0.probe_um = -20_000
  noisy.1[0] = 60_000
  shots.push(noisy)
  result = run_on(small_pipe(), shots)
  expect result.exit_code == 0 and result.stdout.contains("1  probe noise  wedge")
  expect result.stdout.contains("\n  0.8         ~ ")
}

test "a sample exactly at the wedge delay is probe noise, however it's sampled" with scenarios {
  interval_ps = each(10_000, 50_000)
  shot = Shot { ..example_shot(), around_um: 10_000, start_ps: 0, interval_ps }
  amplitudes = List.filled(5_000_000 / interval_ps + 1, u16(30_000)) + List.filled(50, u16(100))
  result = run_on(small_pipe(), quiet_shots() + [(shot, amplitudes)])
  expect result.exit_code == 0 and result.stdout.contains("1  probe noise  wedge")
}

test "noise that ends at the wedge delay is one finding, and the weld is clear" with scenarios {
  delayed = thin_pipe().replace(`"wall_mm"`, `"wedge_delay_us": 1.0, "wall_mm"`)
  shot = Shot { ..thin_shot(12_032), interval_ps: 20_000 }
  noisy = (shot, List.filled(51, loud_amplitude) + List.filled(3, quiet_amplitude))
  expect_report(delayed, quiet_laps() + [noisy], 0, """
    Shots: 7
    Samples: 438
    Above 50.0% of the reference: 51
      0.5                      ..............................            ~
    1  probe noise  wedge         2.1 to 2.1  0.0 to 0.0  12.0 to 12.0  78.4%       51
       0   8  clear
    CLEAR all the way around.
    """)
}

// The last sample's path is 42.12 mm, where the reference is 7,788.
test "a sample exactly at the level isn't reported, however it's sampled" with scenarios {
  (interval_ps, amplitude) = (each(10_000, 50_000), each(3894, 3895))
  shot = Shot { ..example_shot(), around_um: 10_000, probe_um: -50_000, interval_ps }
  amplitudes = List.filled(26_000_000 / interval_ps, u16(100)) + [u16(amplitude)]
  result = run_on(small_pipe(), quiet_shots() + [(shot, amplitudes)])
  above = amplitude - 3894
  expect result.exit_code == above and result.stdout.contains("of the reference: {above}\n")
}

test "of two echoes at the same path, only the one that's a unit over the level is a flaw"
    with scenarios {
  falling = thin_pipe().replace(`40, "amplitude": 40000`, `40, "amplitude": 10000`)
  faint = quiet_laps().map(it => (it.0, List.filled(70, u16(257))))
  echoes = [(first_strip_um, 12_040), (second_strip_um, 12_041)].map(((around_um, amplitude)) => {
    shot = Shot { ..thin_shot(middle_um, around_um), interval_ps: 160_000 }
    (shot, List.filled(100, u16(257)) + [u16(amplitude)])
  })

  expect_report(falling, faint + echoes, 1, """
    Shots: 8
    Samples: 622
    Above 50.0% of the reference: 1
      6.0                            .................1
    1  likely flaw  fusion face   6.1 to 6.1  5.7 to 5.7  3.7 to 3.7  50.0%        1
       0   1  SUSPECT
       1   4  clear
       4   8  SUSPECT
    NOT CLEAR: 5 mm suspect, 0 mm with poor contact, 0 mm not examined.
    """)
}
