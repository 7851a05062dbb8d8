// Which echoes the command reports, of what kind, and how its report shows them.
import server/scenarios { CommandResult, run_command, write_file }
import ../fixtures { Pulse, example_shot, scan_file, small_pipe }
import ../main { expect_report, run_on, with_tool }
import ../scan { Shot }
import ./pipes {
  far_um, first_strip_um, flawed_shots, loud_amplitude, loud_shot, middle_um, near_um,
  quiet_amplitude, quiet_laps, quiet_shots, second_strip_um, thin_laps, thin_pipe, thin_shot,
}

test "a sound weld is clear" with scenarios {
  result = run_on(small_pipe(), quiet_shots())
  expect result.exit_code == 0
  expect result.stdout.contains("No findings.\n")
  expect result.stdout.ends_with("\n   0  20  clear\n\nCLEAR all the way around.\n")
}

test "a flaw, a root echo and poor contact are each reported" with scenarios {
  expected = """
    Shots: 100
    Samples: 9,600
    Above 50.0% of the reference: 3

    Cross-section (mm), from offset -26 to 26
    outer ------------------^^^^^^^^^^^^^^^^^^^^^^^^^^^^^^^^^^^^------------------
      0.8                     ................................
      2.3                      ..............................
      3.8                       ............................
      5.4                         ........................
      6.9                          ......................
      8.5                           ....................
     10.0                            ..................
     11.5                              ..............
     13.1                               ............
     14.6                                ..........
     16.2                                 ........1
     17.7                                   ....
     19.2                                   ....  o
    inner ------------------------------vvvvvvvvvvvv------------------------------
    1-9 or # likely flaw   o weld shape   ~ probe noise   . weld   ^ cap   v root

    Findings (mm)
    #  kind         zone at peak       around         depth      offset    peak  samples
    1  likely flaw  fusion face   6.0 to 10.0  16.6 to 16.6  3.2 to 3.2   91.7%        2
    2  weld shape   root bead      2.0 to 2.0  19.8 to 19.8  3.1 to 3.1  150.9%        1

    Around the pipe (mm)
    from  to  status
       0   4  clear
       4  12  SUSPECT
      12  16  clear
      16  20  POOR CONTACT

    NOT CLEAR: 8 mm suspect, 4 mm with poor contact, 0 mm not examined.

    """
  with_tool(small_pipe(), () => {
    write_file("scan", scan_file(flawed_shots()))
    expect run_command("setup scan") == CommandResult { exit_code: 1, stdout: expected }
  })
}

test "the weld's own shape doesn't make it suspect" with scenarios {
  var shots = quiet_shots()
  shots[5].1[50] = 60_000
  result = run_on(small_pipe(), shots)
  expect result.exit_code == 0 and result.stdout.contains("1  weld shape  root bead")
}

test "a flaw is reported even from a shot with poor contact" with scenarios {
  var shots = quiet_shots()
  shots[1].1[41] = 9000
  shots[1].0.contact_percent = 0
  result = run_on(small_pipe(), shots)
  expect result.stdout.contains("   4   8  SUSPECT, and poor contact\n")
  expect result.stdout.ends_with("4 mm suspect, 4 mm with poor contact, 0 mm not examined.\n")
}

// Samples 49 and 50 are 0.8 mm apart, and only the second is on the root's far side.
test "a flaw isn't hidden by a far louder root echo in the next sample" with scenarios {
  var shots = quiet_shots()
  shots[5].0.probe_um = -33_700
  shots[5].1[49] = 9000
  shots[5].1[50] = 60_000
  result = run_on(small_pipe(), shots)
  expect result.stdout.contains("1  likely flaw") and result.stdout.contains("2  weld shape")
  expect result.stdout.contains("   0   4  SUSPECT\n") and result.exit_code == 1
}

test "probe noise is listed and drawn, but doesn't make its stretch suspect" with scenarios {
  var shots = quiet_shots()
  var noisy = copy shots[5]
  noisy.0.start_ps = 4_000_000
  noisy.0.probe_um = -20_000
  noisy.1[0] = 60_000
  shots.push(noisy)
  result = run_on(small_pipe(), shots)
  expect result.exit_code == 0 and result.stdout.contains("1  probe noise  wedge")
  expect result.stdout.contains("\n  0.8         ~ ")
}

test "a sample exactly at the wedge delay is probe noise, however it's sampled" with scenarios {
  interval_ps = each(10_000, 50_000)
  shot = Shot { ..example_shot(), around_um: 10_000, start_ps: 0, interval_ps }
  amplitudes = List.filled(5_000_000 / interval_ps + 1, u16(30_000)) + List.filled(50, u16(100))
  result = run_on(small_pipe(), quiet_shots() + [(shot, amplitudes)])
  expect result.exit_code == 0 and result.stdout.contains("1  probe noise  wedge")
}

test "noise that ends at the wedge delay is one finding, and the weld is clear" with scenarios {
  delayed = thin_pipe().replace(`"wall_mm"`, `"wedge_delay_us": 1.0, "wall_mm"`)
  shot = Shot { ..thin_shot(12_032), interval_ps: 20_000 }
  noisy = (shot, List.filled(51, loud_amplitude) + List.filled(3, quiet_amplitude))
  expect_report(delayed, quiet_laps() + [noisy], 0, """
    Shots: 7
    Samples: 438
    Above 50.0% of the reference: 51
      0.5                      ..............................            ~
    1  probe noise  wedge         2.1 to 2.1  0.0 to 0.0  12.0 to 12.0  78.4%       51
       0   8  clear
    CLEAR all the way around.
    """)
}

// The last sample's path is 42.12 mm, where the reference is 7,788.
test "a sample exactly at the level isn't reported, however it's sampled" with scenarios {
  (interval_ps, amplitude) = (each(10_000, 50_000), each(3894, 3895))
  shot = Shot { ..example_shot(), around_um: 10_000, probe_um: -50_000, interval_ps }
  amplitudes = List.filled(26_000_000 / interval_ps, u16(100)) + [u16(amplitude)]
  result = run_on(small_pipe(), quiet_shots() + [(shot, amplitudes)])
  above = amplitude - 3894
  expect result.exit_code == above and result.stdout.contains("of the reference: {above}\n")
}

test "of two echoes at the same path, only the one that's a unit over the level is a flaw"
    with scenarios {
  falling = thin_pipe().replace(`40, "amplitude": 40000`, `40, "amplitude": 10000`)
  faint = quiet_laps().map(it => (it.0, List.filled(70, u16(257))))
  echoes = [(first_strip_um, 12_040), (second_strip_um, 12_041)].map(((around_um, amplitude)) => {
    shot = Shot { ..thin_shot(middle_um, around_um), interval_ps: 160_000 }
    (shot, List.filled(100, u16(257)) + [u16(amplitude)])
  })

  expect_report(falling, faint + echoes, 1, """
    Shots: 8
    Samples: 622
    Above 50.0% of the reference: 1
      6.0                            .................1
    1  likely flaw  fusion face   6.1 to 6.1  5.7 to 5.7  3.7 to 3.7  50.0%        1
       0   1  SUSPECT
       1   4  clear
       4   8  SUSPECT
    NOT CLEAR: 5 mm suspect, 0 mm with poor contact, 0 mm not examined.
    """)
}

// The last shot is on a second lap.
test "a finding can run across the datum" with scenarios {
  shots = [
    loud_shot(near_um, 28, 24_672, around_um: 20_480),
    loud_shot(near_um, 28, loud_amplitude, around_um: 23_040),
    loud_shot(near_um, 28, 28_784, around_um: 25_600),
  ]
  expect_report(thin_pipe(circumference_mm: 24), shots, 1, """
    Shots: 3
    Samples: 192
    Above 50.0% of the reference: 3
     10.6                                 ........    1
    1  likely flaw  heat-affected zone  20.5 to 1.6  10.5 to 10.5  3.6 to 3.6  78.4%        3
       0   4  SUSPECT
       4  18  NOT EXAMINED
      18  24  SUSPECT
    Never reached from either side: the right face at 2.0, 6.0 mm deep.
    NOT CLEAR: 10 mm suspect, 0 mm with poor contact, 14 mm not examined.
    """)
}

test "echoes that are too far off to draw are counted, and are still a finding" with scenarios {
  var far_off = loud_shot(far_um, 10, loud_amplitude)
  far_off.1[11] = 24_672
  shots = thin_laps([near_um, middle_um, far_um]) + [far_off, loud_shot(near_um, 9, 28_784)]
  expect_report(thin_pipe(), shots, 1, """
    Shots: 8
    Samples: 512
    Above 50.0% of the reference: 3
      3.2                         ........................            1
    Too far from the weld to draw: 2 samples.
    1  likely flaw  parent metal  2.1 to 2.1  3.4 to 3.4  10.7 to 10.7  72.0%        1
    2  likely flaw  parent metal  2.1 to 2.1  3.8 to 4.1  23.8 to 24.2  78.4%        2
       0   5  SUSPECT
       5   8  clear
    NOT CLEAR: 5 mm suspect, 0 mm with poor contact, 0 mm not examined.
    """)
}

// Each shot has an echo before its bounce, and a slightly louder one after.
test "a tenth flaw is drawn as #" with scenarios {
  var shots = List<Pulse>()
  for i, around_um in [first_strip_um, 8192, 14_336, 20_480, 26_624] {
    var shot = loud_shot(near_um, 9 + 3 * i, u16(20_560 + 1285 * i), around_um)
    shot.1[48 + 2 * i] = u16(21_074 + 1285 * i)
    shots.push(shot)
  }

  expect_report(thin_pipe(circumference_mm: 32), shots, 1, """
    Shots: 5
    Samples: 320
    Above 50.0% of the reference: 10
      3.2                     9   ........................            1
      4.2                       75 ......................          3
      5.1                          4....................
      6.0                            2.................          6
      6.9                             ................        8
      7.8                              ..............      #
     #  kind         zone at peak              around       depth        offset   peak  samples
     1  likely flaw  parent metal          2.1 to 2.1  3.4 to 3.4  10.7 to 10.7  51.4%        1
     2  likely flaw  fusion face           2.1 to 2.1  6.0 to 6.0  -3.9 to -3.9  52.7%        1
     3  likely flaw  parent metal          8.2 to 8.2  4.5 to 4.5    9.6 to 9.6  54.6%        1
     4  likely flaw  fusion face           8.2 to 8.2  5.2 to 5.2  -4.7 to -4.7  55.9%        1
     5  likely flaw  fusion face         14.3 to 14.3  4.5 to 4.5  -5.4 to -5.4  59.1%        1
     6  likely flaw  parent metal        14.3 to 14.3  5.6 to 5.6    8.5 to 8.5  57.8%        1
     7  likely flaw  heat-affected zone  20.5 to 20.5  3.7 to 3.7  -6.2 to -6.2  62.3%        1
     8  likely flaw  parent metal        20.5 to 20.5  6.8 to 6.8    7.3 to 7.3  61.0%        1
     9  likely flaw  heat-affected zone  26.6 to 26.6  3.0 to 3.0  -6.9 to -6.9  65.5%        1
    10  likely flaw  parent metal        26.6 to 26.6  7.9 to 7.9    6.2 to 6.2  64.3%        1
       0   5  SUSPECT
       5   6  NOT EXAMINED
       6  11  SUSPECT
      11  12  NOT EXAMINED
      12  17  SUSPECT
      17  18  NOT EXAMINED
      18  23  SUSPECT
      23  24  NOT EXAMINED
      24  29  SUSPECT
      29  32  NOT EXAMINED
    Never reached from either side: the right face at 2.0, 6.0 mm deep.
    NOT CLEAR: 25 mm suspect, 0 mm with poor contact, 7 mm not examined.
    """)
}

test "a root that's ground flush excuses no echo, though it's still drawn" with scenarios {
  root = `"root": {"left_mm": -4, "right_mm": 4, "height_mm": 0}`
  flush = thin_pipe().replace(`"wall_mm"`, root + `, "wall_mm"`)
  shots = thin_laps([near_um, middle_um, far_um]) + [loud_shot(9792, 34, 24_672)]
  expected = """
    Shots: 7
    Samples: 448
    Above 50.0% of the reference: 1

    Cross-section (mm), from offset -16 to 16
    outer ------------------------------------------------------------------------
      0.5                      ..............................
      1.4                       ............................
      2.3                        ..........................
      3.2                         ........................
      4.2                          ......................
      5.1                           ....................
      6.0                            ..................
      6.9                             ................
      7.8                              ..............
      8.8                               ............
      9.7                                ..........
     10.6                                 ........
     11.5                              1   ......
    inner ---------------------------vvvvvvvvvvvvvvvvvv---------------------------
    1-9 or # likely flaw   o weld shape   ~ probe noise   . weld   ^ cap   v root

    Findings (mm)
    #  kind         zone at peak            around         depth        offset   peak  samples
    1  likely flaw  heat-affected zone  2.1 to 2.1  11.2 to 11.2  -3.0 to -3.0  61.7%        1

    Around the pipe (mm)
    from  to  status
       0   5  SUSPECT
       5   8  clear

    NOT CLEAR: 5 mm suspect, 0 mm with poor contact, 0 mm not examined.

    """
  expect run_on(flush, shots) == CommandResult { exit_code: 1, stdout: expected }
}
