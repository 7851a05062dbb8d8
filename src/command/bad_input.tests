// The setups and scans that the command refuses.
import server/scenarios { run_command, write_file }
import ../fixtures { example_json, scan_file, small_pipe }
import ../main { refusal, run_on, with_tool }
import ./pipes {
  far_um, flawed_shots, loud_shot, middle_um, near_um, quiet_amplitude, quiet_laps, quiet_shots,
  thin_laps, thin_pipe,
}

test "bad input is refused, with where and why" with scenarios {
  whole = scan_file(quiet_shots())
  with_tool(small_pipe(), () => {
    expect run_command("x -") == refusal("x: no such file or folder")
    expect run_command("setup x") == refusal("x: no such file or folder")
    expect run_command("setup setup")
      == refusal("setup: it doesn't begin with WELDSCN1, so it isn't a scan")
    expect run_command("setup -", input: whole[..12 + 9 * 140])
      == refusal("-: shot 9: the file is cut short")
    expect run_command("setup -", input: concat([whole, "x"]))
      == refusal("-: there are more bytes after the last shot that its header counts")

    write_file("thin", example_json.replace(`"wall_mm": 20`, `"wall_mm": 19`))
    expect run_command("thin -") == refusal("thin: the outline must end at depth wall_mm")
  })
}

// Twice the curve is over 65,535 all along it.
test "a reporting level that no sample could be above is refused" with scenarios {
  deaf = small_pipe()
    .replace(`level_percent": 50`, `level_percent": 200`)
    .replace(`"amplitude": 16000`, `"amplitude": 52000`)
    .replace(`"amplitude": 8000`, `"amplitude": 46000`)
    .replace(`"amplitude": 4000`, `"amplitude": 39000`)
    .replace(`"amplitude": 2500`, `"amplitude": 33000`)
  var shots = quiet_shots()
  shots[1].1[41] = u16.max_value()
  with_tool(small_pipe(), () => {
    write_file("deaf", deaf)
    expect run_command("deaf -", input: scan_file(shots)) == refusal(
      "deaf: reporting_level_percent of each reference amplitude must be at most 65534, or no sample could be above it"
    )
  })
}

test "a scan that's cut anywhere gets no report" (position: u16) with scenarios {
  whole = scan_file(quiet_shots())
  with_tool(small_pipe(), () => {
    result = run_command("setup -", input: whole[..Int(position) % whole.size])
    expect result.exit_code == 2 and result.stdout == ""
  })
}

test "a changed byte gets a report or an error" (position: u8, byte: u8) with scenarios {
  var damaged = scan_file(flawed_shots())
  damaged[position] = byte
  with_tool(small_pipe(), () => {
    result = run_command("setup -", input: damaged)
    expect (result.exit_code == 1 and result.stderr == "")
      or (result.exit_code == 2 and result.stdout == "")
  })
}

test "a scan that lacks just its last byte is cut short" with scenarios {
  whole = scan_file(thin_laps([near_um, middle_um, far_um]))
  with_tool(thin_pipe(), () => {
    write_file("scan", whole[..whole.size - 1])
    expect run_command("setup scan") == refusal("scan: shot 5: the file is cut short")
  })
}

test "a shot on a third lap of the pipe is refused" with scenarios {
  third_lap = loud_shot(near_um, 0, quiet_amplitude, around_um: 16_128)
  expect run_on(thin_pipe(), thin_laps([near_um, middle_um, far_um]) + [third_lap]) == refusal(
    "-: shot 6: its position is two or more laps around the pipe: check circumference_mm"
  )
}

test "a misspelled setting is refused" with scenarios {
  misspelled = thin_pipe().replace(`"wall_mm"`, `"wedge_delay": 1, "wall_mm"`)
  expect run_on(misspelled, quiet_laps())
    == refusal("setup: line 1: wedge_delay isn't allowed here. Did you mean wedge_delay_us?")
}
