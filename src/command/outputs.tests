// What the command saves, the files that it won't replace, and output that's lost.
import file_details
import io
import sim
import server/scenarios { read_file, read_file_bytes, run_command, start_command, write_file }
import ../fixtures { scan_file, small_pipe }
import ../main { refusal, with_tool }
import ./pipes { far_um, flawed_shots, middle_um, near_um, quiet_shots, thin_laps, thin_pipe }

fn make_links() {
  io.make_folders("folder")
  file_details.make_symlink("folder", "shortcut")
  file_details.make_symlink("folder/out", "link")
  file_details.make_symlink("link", "link_to_link")
}

test "--samples lists each hit under its finding" with scenarios {
  expected = """
    finding,shot,sample,around_mm,depth_mm,offset_mm,strength_percent,zone
    1,1,41,6.000,16.605,3.239,91.7,fusion_face
    1,2,41,10.000,16.605,3.239,71.4,fusion_face
    2,5,50,2.000,19.750,3.074,150.9,root_bead

    """
  with_tool(small_pipe(), () => {
    expect run_command("setup - --samples out", input: scan_file(flawed_shots())).exit_code == 1
    expect read_file("out") == expected
  })
}

test "--samples has just its header if there are no hits" with scenarios {
  with_tool(small_pipe(), () => {
    expect run_command("setup - --samples out", input: scan_file(quiet_shots())).exit_code == 0
    expect read_file("out")
      == "finding,shot,sample,around_mm,depth_mm,offset_mm,strength_percent,zone\n"
  })
}

test "--svg saves a picture, but not over the samples" with scenarios {
  with_tool(small_pipe(), () => {
    write_file("scan", scan_file(flawed_shots()))
    expect run_command("setup scan --svg picture").exit_code == 1
    expect read_file("picture") is some(image) and image.contains(">NOT CLEAR: 8 mm suspect")
    expect run_command("setup scan --svg out --samples ./out")
      == refusal("--svg and --samples name the same file")
  })
}

test "two files are both saved, even if they have the same name in two folders" with scenarios {
  csv = each("folder/out", "link")
  with_tool(small_pipe(), () => {
    make_links()
    expect run_command("setup - --svg out --samples {csv}", input: scan_file([])).exit_code == 1
    expect read_file("out") is some(image) and image.starts_with("<svg")
    expect read_file("folder/out") is some(list) and list.starts_with("finding,")
  })
}

test "an input is never overwritten" with scenarios {
  whole = scan_file(quiet_shots())
  with_tool(small_pipe(), () => {
    write_file("scan", whole)
    expect run_command("setup scan --samples ./scan")
      == refusal("./scan: this file is a scan, so an output can't replace it")
    expect run_command("setup scan --samples setup")
      == refusal("setup: an output can't be one of the inputs")
    expect run_command("setup scan --svg scan")
      == refusal("scan: this file is a scan, so an output can't replace it")
    expect read_file_bytes("scan") == whole

    write_file("headless", whole[8..])
    expect run_command("setup headless --svg ./headless")
      == refusal("./headless: an output can't be one of the inputs")
  })
}

test "a scan that's piped in isn't replaced by its own list of samples" with scenarios {
  scan = scan_file(thin_laps([near_um, middle_um, far_um]))
  with_tool(small_pipe(), () => {
    write_file("thin", thin_pipe())
    write_file("monday.dat", scan)
    expect run_command("thin - --samples monday.dat", input: scan)
      == refusal("monday.dat: this file is a scan, so an output can't replace it")
    expect read_file_bytes("monday.dat") == scan
    expect run_command("thin monday.dat").exit_code == 0
  })
}

test "a file is refused as an output exactly if it begins as a scan does" (
  rest: List<u8>,
  begins_as_scan: Bool,
) with scenarios {
  start = if begins_as_scan {
    "WELDSCN1"
  } else {
    sim.one_of(["WELDSCN2", "weldscn1", " WELDSCN1"])
  }

  contents = concat([start, rest])
  name =
    sim.one_of(["folder/out", "./folder/../folder/out", "shortcut/out", "link", "link_to_link"])
  (option, other) = sim.one_of([("--svg", "--samples"), ("--samples", "--svg")])
  with_tool(small_pipe(), () => {
    make_links()
    write_file("folder/out", contents)
    result = run_command("setup - {option} {name} {other} folder/new", input: scan_file([]))
    if begins_as_scan {
      expect result == refusal("{name}: this file is a scan, so an output can't replace it")
      expect read_file_bytes("folder/out") == contents and io.list_names("folder") == ["out"]
    } else {
      expect result.exit_code == 1 and read_file_bytes("folder/out") != contents
    }
  })
}

test "a file that's too short to begin as a scan does is replaced" with scenarios {
  with_tool(small_pipe(), () => {
    write_file("out", each("", "WELDSCN"))
    expect run_command("setup - --svg out", input: scan_file([])).exit_code == 1
    expect read_file("out") is some(image) and image.starts_with("<svg")
  })
}

test "two outputs with one name are refused, and the file is left as it was" with scenarios {
  with_tool(small_pipe(), () => {
    write_file("scan", scan_file(thin_laps([near_um, middle_um, far_um])))
    write_file("thin", thin_pipe())
    write_file("old.txt", "last week's list\n")
    expect run_command("thin scan --svg old.txt --samples ./old.txt")
      == refusal("--svg and --samples name the same file")
    expect read_file("old.txt") == "last week's list\n"
  })
}

test "however one file is named twice, the refusal changes no file and makes none" with scenarios {
  names = ["folder/out", "./folder/../folder/out", "shortcut/out", "link", "link_to_link"]
  (svg, csv, is_there) = (each(names), each(names), each(false, true))
  with_tool(small_pipe(), () => {
    make_links()
    if is_there { write_file("folder/out", "old") }
    expect run_command("setup - --svg {svg} --samples {csv}", input: scan_file([]))
      == refusal("--svg and --samples name the same file")
    expect io.list_names("folder") == if is_there { ["out"] } else { [] }
    if is_there { expect read_file("folder/out") == "old" }
  })
}

test "--samples is checked first, then --svg, then the pair, and then the inputs" with scenarios {
  with_tool(small_pipe(), () => {
    write_file("scan", scan_file([]))
    as_scan = refusal("scan: this file is a scan, so an output can't replace it")
    as_input = refusal("setup: an output can't be one of the inputs")
    expect run_command("setup scan --svg setup --samples scan") == as_scan
    expect run_command("setup scan --svg scan --samples setup") == as_input
    expect run_command("setup scan --svg setup --samples setup") == as_input
    expect run_command("missing missing --svg out --samples out")
      == refusal("--svg and --samples name the same file")
  })
}

test "a report that can't be written isn't taken for a verdict" with scenarios {
  with_tool(small_pipe(), () => {
    write_file("scan", scan_file(quiet_shots()))
    process = start_command("setup scan")
    process.close_output()
    expect process.wait_for_exit(1m) == 3
  })
}

test "there's no verdict if a file can't be saved" with scenarios {
  with_tool(small_pipe(), () => {
    result = run_command("setup - --samples missing/out", input: scan_file(quiet_shots()))
    expect result.exit_code == 3 and result.stdout == ""
  })
}
