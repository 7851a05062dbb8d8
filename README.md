# weld-echoes

weld-echoes is a command for inspectors who scan a pipe's girth weld with an angle-beam ultrasonic probe.
It follows the sound through its bounces to find where each echo came from, corrects the echo for distance,
and separates likely flaws from the echoes of the weld's own root and cap. You get a cross-section, a list
of findings, and the status of every stretch around the pipe. It helps you to decide where to look, and
doesn't accept or reject a weld under any code.

## Running it
The command takes a [setup file](#the-setup-file), which describes the weld and the probe, and a
[scan file](#the-scan-file), which holds the echoes. From the top of this project, these lines build it, make
up a scan of a flawed weld, and inspect that scan:

    stet build -o tmp/weld-echoes
    python3 examples/make_scan.py > tmp/demo.scan
    tmp/weld-echoes examples/setup.json tmp/demo.scan --svg tmp/demo.svg --samples tmp/demo.csv

It prints the report that's shown below. The exit code is 0 if the whole weld is clear, 1 if it isn't, 2 for
bad input, and 3 if output couldn't be written. The scan may be `-`, for standard input, and you can leave
out `--svg` and `--samples`.

## Words used here
- A *shot* is one pulse from the probe, at one position, with the evenly timed *samples* of what came back.
- The *datum* is the mark that positions *around* the pipe are measured from.
- A *depth* is measured from the outer surface. An *offset* is measured along the pipe from the weld's
  centerline, and is negative to its left.
- A shot's *strip* is the part of the way around that it stands for. It's as wide as the beam, and is
  centered on the probe.
- A *bead* is weld metal that stands proud of a surface: the *cap* outside the pipe, or the *root* inside it.
- The *reference* is the amplitude that the calibration reflector gives at a sample's distance. The sample's
  *strength* is a percentage of that, and it's only reported if it's above the setup's *reporting level*.

## Reading the report
The report begins by counting the shots, their samples, and the samples above the reporting level.

    Shots: 30,318
    Samples: 42,445,200
    Above 50.0% of the reference: 3,608

The cross-section lays those last samples over each other, from all around the pipe. Depths are down its
left side. A likely flaw is drawn as the number of its finding, or as `#` from the tenth on. Any samples
that are too far from the weld to draw are counted underneath.

    Cross-section (mm), from offset -26 to 26
    outer ------------------^^^^^^^^^^^^^^^^^^^^^^^^^^^^^^^^^^^^------------------
      0.8                     ...o........................o...
      2.3                      ..............................
      3.8                       ............................
      5.4                         ..............22........
      6.9                          ......................
      8.5                           ....................
     10.0                           111................
     11.5                              ..............
     13.1                               ............
     14.6                                ..........
     16.2                                 ........
     17.7                                   ....
     19.2                                oo .33. oo
    inner ------------------------------vvvvvvvvvvvv------------------------------
    1-9 or # likely flaw   o weld shape   ~ probe noise   . weld   ^ cap   v root

A *finding* is a group of neighboring samples of one kind. *Weld shape* is the echo of a bead, *probe noise*
came before the sound had entered the steel, and [beam spread](#beam-spread), if you ask for it, is a bead
heard by the edge of the beam. Anything else is a *likely flaw*, and those are listed first.

    Findings (mm)
    #  kind         zone at peak          around         depth        offset    peak  samples
    1  likely flaw  fusion face   120.0 to 160.0   9.3 to 10.4  -6.6 to -5.7  129.1%      672
    2  likely flaw  weld body     400.0 to 410.0    5.2 to 5.4    1.7 to 2.3   71.2%       72
    3  likely flaw  weld body      986.0 to 12.0  18.7 to 20.0   -0.6 to 0.6  195.9%      812
    4  weld shape   root bead     200.0 to 330.0  18.7 to 19.8  -3.4 to -2.5   78.8%      858
    5  weld shape   root bead     200.0 to 330.0  18.7 to 19.8    2.5 to 3.4   78.8%      858
    6  weld shape   cap bead      500.0 to 540.0    0.9 to 1.1  -9.3 to -8.8   91.9%      168
    7  weld shape   cap bead      500.0 to 540.0    0.9 to 1.1    8.8 to 9.3   91.9%      168

Here finding 1 was heard while the probe was from 120 to 160 mm around. It's halfway through the wall on the
left fusion face, and its strongest sample is 129.1% of the reference. Finding 3 is at the root, and runs
across the datum. Findings 4 to 7 are just the beads, heard from each side.

The next table divides the whole way around into *stretches*, in whole millimeters from the datum. They go
by the shots' strips, so with this 4 mm beam, finding 1 makes 118 to 162 suspect. Finding 3 accounts for both
the first row and the last.

    Around the pipe (mm)
    from    to  status
       0    14  SUSPECT
      14   118  clear
     118   162  SUSPECT
     162   398  clear
     398   412  SUSPECT
     412   598  clear
     598   632  POOR CONTACT
     632   850  clear
     850   870  NOT EXAMINED
     870   984  clear
     984  1000  SUSPECT

| Status | Meaning |
|-|-|
| SUSPECT | A shot there heard a likely flaw. |
| POOR CONTACT | A shot there had poor contact, and may have missed a flaw. |
| SUSPECT, and poor contact | Both of those happened. |
| NOT EXAMINED | The shots there didn't reach [all the points that they have to](#when-a-stretch-is-clear). |
| clear | It was examined, with good contact, and no likely flaw was heard. |

The last line is the verdict. For a sound weld, it's `CLEAR all the way around.` If the whole scan missed a
part of the weld, lines that begin "Never reached" come just before it.

    NOT CLEAR: 88 mm suspect, 34 mm with poor contact, 20 mm not examined.

## The picture and the list of samples
`--svg` draws the cross-section to scale, with the stretches in a band below it. `--samples` lists each sample
above the reporting level as CSV, with its finding's number. Shots and samples are numbered from 0.

    finding,shot,sample,around_mm,depth_mm,offset_mm,strength_percent,zone
    1,549,230,120.000,9.315,-5.866,53.6,fusion_face

An output never replaces a scan. It's bad input if `--svg` or `--samples` names a regular file that begins
with `WELDSCN1`, even by a link, and whether or not it's this run's scan. Pipes, devices and files that
can't be read aren't checked for that. Nor may an output be one of the inputs, or the other output.

## The setup file
The setup describes the pipe, the weld and the probe, in JSON. Start from a copy of examples/setup.json.
Lengths have at most three decimal places, and a name that isn't in this table is refused.

| Name | Meaning |
|-|-|
| `wall_mm` | The wall's thickness |
| `circumference_mm` | The way around the outside, in whole millimeters |
| `outline` | The weld's left and right faces at each of several depths, from 0 to `wall_mm` |
| `cap`, `root` | Each bead's edges and height. Leave out one that's ground flush, or give it a height of 0 |
| `heat_affected_mm` | How far that zone reaches from each face (default 3) |
| `tolerance_mm` | How far off an echo may plot and still belong to a face or a bead (default 1) |
| `beam_angle_deg` | The beam's angle in the steel, from the surface's normal |
| `beam_width_mm` | The strip around the pipe that one shot stands for. Echoes this close are one finding |
| `beam_spread_deg` | How far off the beam's axis an echo falls to half: above 0, and at most 10. If it's left out, nothing is put down to beam spread |
| `velocity_m_s` | The speed of sound (default 3240, for shear waves in steel) |
| `wedge_delay_us` | The time spent in the probe's wedge, there and back (default 0) |
| `reference_curve` | The distance-amplitude curve: the calibration reflector's amplitude at each length of path, one way |
| `reporting_level_percent` | A sample is reported if it's above this much of that curve, which mustn't come to more than 65,534 anywhere |
| `min_contact_percent` | Contact is poor below this |
| `one_side_is_enough` | Whether a stretch can be clear when it was only scanned from one side (default false) |
| `join_under_mm` | Stretches shorter than this are slivers: a whole number from 1 to 100. If it's left out, none are joined |

## The scan file
All numbers are little-endian. The file is the 8 bytes `WELDSCN1`, a u32 count of shots, and then the
shots, in any order. Each has these fields, and examples/make_scan.py shows how to write them.

| Type | Field |
|-|-|
| u32 | The probe's position around the pipe, in µm from the datum |
| i32 | The offset at which the beam enters the steel, in µm, within 2 m of the weld |
| u32 | The time from the pulse to the first sample, in ns |
| u32 | The time between samples, in ps. They have to end within 5 ms of the pulse |
| u16 | The number of samples |
| u8 | The instrument's measure of contact, from 0 to 100 |
| u8 | Which way the probe faces: `R` toward greater offsets, or `L` |
| u16 each | The samples' rectified amplitudes, in the reference curve's units |

## Limits
Each of these can leave a flaw in a stretch that's reported as clear:
- Only [certain points](#when-a-stretch-is-clear) have to be reached, and not all the metal between them.
- With `beam_spread_deg`, a flaw under 100% that's beside a stronger bead can be taken for spread. That can
  hide a weak crack in the root bead even if you scan from both sides. A run without `beam_spread_deg` lists
  those echoes as likely flaws.
- With `one_side_is_enough`, a flaw by the root can be taken for the bead, however strong it is.
- A dead channel is only noticed if it reads exactly 0. Any other counts as examining the weld.
- The instrument's full scale is taken to be 65,535. If yours stops lower, the program can't tell
  whether a sample could ever reach the reporting level.
- If `circumference_mm` is too small, but over half the true one, the rest of the scan is taken for a second
  lap of the pipe, with no warning.
- A scan has no checksum. A changed byte that leaves its field in range is taken as read, so damage
  that zeroes a flaw's echo, but not its whole shot, can make its stretch clear.

There are some other limits too:
- It only reads its own format, so an instrument's export has to be converted.
- A good shot doesn't make up for a poor one at the same place, since the poor one may have been the
  only one aimed at a flaw. Scan the stretch again, into a new file.
- [Joining slivers](#joining-slivers) can leave "0 mm with poor contact" in the verdict where there was some.
  The weld still isn't clear.
- A bead with a height of 0 is still drawn in the report's cross-section, though it explains no echo.
- Shell redirects aren't checked. `--samples f > f` loses the report, and `>> scan` adds it to the scan.

## The rules in detail

### When a stretch is clear
The wall is cut into the fewest equal layers that are no thicker than `beam_width_mm`, but into 16 at
most. At each layer's middle depth, the outline's left face and right face each have a *check point*.
There's one more, *the root*: on the inner surface, midway between the two faces there.
**Only these points are checked, and not all the metal between them.**

A shot *reaches* a check point if it has good contact, looks across the weld from its own side, and has a
sample within half of `beam_width_mm` of the point, on the cross-section. That sample must come after
the wedge delay, and no farther than the reference curve's last point. The delay is exact, but within
0.01 mm of the other limits, it may go either way. A *silent* shot, whose samples are all 0, reaches nothing.
It's still counted, can still have poor contact, and doesn't spoil a strip that other shots examined.

A millimeter is only clear if, for every check point, all of it lies in the strips of shots that reach
that point from the left, and likewise from the right. With `one_side_is_enough`, either side will do,
at each point and each place. Otherwise it's NOT EXAMINED, unless it's SUSPECT or has POOR CONTACT.

Above the verdict, the report lists any check points that no shot in the whole scan reached, so that you
know what to scan again. "From the left" means that the probe is left of the centerline.

    Never reached from the left: the right face at 2.0, 6.0 mm deep.
    Never reached from the left: the root.

### Beam spread
A real beam spreads, so the root and cap echo before and after the probe is aimed at them, and those
weaker echoes plot beside the bead. With `beam_spread_deg`, a sample that would be a likely flaw is *beam
spread* if it's under 100% of the reference, and a *bead sample* explains it. That's one that's listed as
weld shape, so spread never explains more spread. All of these must be true:

- Both shots have good contact, face the same way, and are at most half of `beam_width_mm` apart around
  the pipe.
- Unfold the bead sample's path into one straight line. From where this sample's beam enters the steel,
  the distance to that line's far end is within `tolerance_mm` of this sample's path.
- Seen from there, either that end is at most `beam_spread_deg` off this beam's axis, and this sample is
  weaker than the bead sample; or it's at most twice that far off, and this sample is under half as strong.

Within 0.01 mm, 0.01 degrees or a thousandth of a strength of these limits, it may go either way. The
order of the shots makes no difference. **A weak flaw that passes these rules is taken for spread, even in
a scan from both sides.** A run without `beam_spread_deg` lists those echoes as likely flaws.

Spread is counted at the top of the report, has findings of its own, and is drawn as `:`. It doesn't make
its stretch suspect, or change what counts as examined. `--samples` gains the columns `bead_shot` and
`bead_sample`, which name a bead sample that explains each spread sample, and are empty for other kinds.
The same scan always gives the same list.

### Joining slivers
A patchy scan can give more rows "Around the pipe" than anyone would chalk. With `join_under_mm`, a
*sliver* is a stretch that's shorter than that many millimeters. A suspect stretch, with or without poor
contact, is never one. A sliver whose two neighbors have the same status takes that status, and the three
become one stretch.

- **A sliver never becomes clear.** POOR CONTACT or NOT EXAMINED between two clear stretches stays, however
  short it is, and even if the clear stretch that it would make would next be joined into a warning. So
  does a sliver between different statuses.
- The shortest is joined first, and of equals, the one that starts at the lowest position. That goes on
  while any can be joined, and a joined stretch may itself be a sliver.
- The pipe is a ring. If the first and last rows have the same status, they're one stretch, which starts
  where the last row does and is still printed as two rows. If they differ, they're neighbors.
- Of just two stretches, each is both neighbors of the other. One that goes all the way around stays.

The verdict, its lengths, the exit code and the picture's band go by the joined stretches, so the lengths
can take in weld that was clear or had another warning. Joining never turns a pass into a fail, or a fail
into a pass. The counts, cross-section, findings, "Never reached" lines and list of samples don't change.

### The reporting level
A sample that's exactly at the level is never reported, and one that's a unit higher always is, however its
shot was timed. To allow for rounding, a sample has to be above the level by a billionth of the level.

On a very steep reference curve the margin is wider, by 0.0003 of a unit at most. It's still under a
millionth of the level, unless the curve changes by over 200 times its value in a micrometer. The strength
that's shown is less exact, so on a steep curve, a reported sample's can be under the level.

## What's proved, and what's only tested
The compiler proves some of the program's rules for every input. The rest are only tested, on chosen and
generated inputs.

### Proved
Most of these rules are stated in src/rules/, starting from results.stet. Those on reading the scan are in
src/reading.stet, and those on the run are in src/main.stet.

All of these rules share three gaps:
- They go by the positions, strengths and levels that the program calculates, from the setup as it read it.
  **That those are right is only tested,** and so is where the faces' check points are.
- They're about the results that the report and the files are written from. Printing and drawing those
  is only tested.
- They say nothing about how long a run takes, or about one that crashes. Only parsing a scan's headers is
  proved never to crash.

The scan and the run:
- There are only results if every shot that the scan's header counts is there and well formed. Each is
  taken once, just as the file has it, if the file doesn't change while it's read.
- A scan only gets exit code 0 if every stretch is clear. Then no finding is a likely flaw, and no shot
  had poor contact.
- A run that's refused for bad input has written to no file. That it's refused when an output is an input,
  or the other output, is only tested.
- Nothing is saved to a path unless the latest look at it found no scan there. That the look recognizes a
  scan, and that it's repeated once the input has been read, is only tested.

Findings:
- Every sample's depth is within the wall, and so are a finding's depths.
- Each sample above the reporting level is in exactly one finding, and no other sample is in any.
- A finding counts just its own samples. They're all of its kind and within its extents, and its peak is one
  of them. That the extents are no wider, and that the peak is the strongest and shows its own strength and
  zone, is only tested.
- Each of those samples is kept once for `--samples`, with its finding, shot and sample number. That each
  then gets one line, with the right values, is only tested.

A sample above the level is a likely flaw, unless it's one of these:
- *Weld shape* is near a surface that has a raised bead: within the bead's height plus `tolerance_mm`.
  Only that depth is proved. That the echo's offset is at the bead, on its far side, is only tested.
- *Probe noise* is each one that came at or before the wedge delay, and no other. It's at the outer surface.
- *Beam spread* needs `beam_spread_deg`, is under 100%, and has a stronger weld shape sample in this scan.
  Both shots had good contact, face the same way and are at most half a beam's width apart. The limits on
  distance, angle and half strength are only tested. So is which bead sample `--samples` names, and that
  no spread is missed.

Stretches:
- They go right around the pipe, with no gap or overlap.
- None is clear if it overlaps the strip of a shot that had poor contact or heard a likely flaw.
- Before slivers are joined, any other millimeter is clear exactly if every check point was reached all
  along it: from both sides, or from either with `one_side_is_enough`. There are as many check points as
  "When a stretch is clear" says, and one of them is at the root.
- A shot only reaches a check point if it has good contact, isn't silent, faces the centerline, and has a
  sample within half a beam's width of the point, after the wedge delay and not past the reference curve's
  end. That it also needs a sample in the weld, and that every such shot counts, is only tested.
- A check point counts as never reached from a side exactly if no shot reached it from there.
- Joining only changes the status of slivers, and never to clear. Without `join_under_mm`, nothing is joined.
  Which slivers are joined, and which warning they take, is only tested.

### Checked on every run
The proofs rely on the pieces of a scan agreeing on the pipe's size, and on whether beam spread is wanted.
The program checks that as it joins them, and would crash if they didn't.

### Only tested
- SIMD depths and offsets are within 0.01 mm of a plain version's, and its strengths and zones match
  too. That's tried on generated welds and shots, and by running the built program on a million samples.
- The reporting level's amplitude at each sample is compared with exact arithmetic, on generated
  curves, velocities and timings, with samples at the level and a unit above it.
- The check points, and which of them a shot has a sample near, are a plain version's to within 0.01 mm.
  That's tried on generated welds and shots, with samples at the edge of a point's reach.
- The rule for whether one sample explains another as spread is compared with a plain version's near each limit,
  and the search with trying every bead sample. The built program is checked that way too, from a file,
  from a pipe and with its shots shuffled, and is run on both raster scans.
- The findings, with their order and where each ends, are compared with a slow model's, which locates and
  keeps every sample. So are the cross-section and the list of samples. That's tried on generated scans that
  are divided among the cores in different ways.
- Which slivers are joined, and in what order, is compared with a slow model's on every pipe of up to
  6 mm, and on generated ones. That the rest of the output stays the same is tried on one scan.
- A well-formed scan is accepted, and one with bytes after its last shot isn't.
- Reading the setup, the wording of errors, and all that's printed or drawn are tried on examples.

## Speed
These times are for examples/make_raster.py's scan of a 24-inch pipe, which has 758 million samples in
1.5 GB. They were taken by slow/time_raster.py, on four cores with AVX-512 and with the scan in the
system's cache.

| Samples above the level | 0.3 million | 3 million | 25 million |
|-|-|-|-|
| From a file, or `- < file` | 0.11 s, 5 MB | 0.11 s, 5 MB | 0.17 s, 5 MB |
| With `--svg` | 0.11 s, 5 MB | 0.11 s, 6 MB | 0.18 s, 10 MB |
| With `--samples` | 0.13 s, 15 MB | 0.22 s, 33 MB | 0.9 s, 115 MB |
| From a pipe | 0.87 s, 3 MB | 0.86 s, 3 MB | 0.98 s, 3 MB |
| From a file in no order, where shots' timings all differ | 0.32 s, 14 MB | 0.32 s, 20 MB | 0.41 s, 22 MB |

Just reading the file takes 0.08 s, and just draining the pipe about 0.8 s. A file is read on all cores,
or as many as `STET_CORES` says. Memory grows with the number of separate echoes, and with `--samples`,
by 3 bytes for each sample above the level and up to 40 for each run of them. Each millimeter
around the pipe also takes 8 bytes for each check point, so the longest that a setup allows needs 350 MB.
Joining slivers adds half a second at the worst, for a million stretches and a limit of 100.

With `beam_spread_deg`, nothing can be settled until the whole scan has been read. That takes about 170
bytes for each shot, 4 for each sample above the level and 35 more for each bead sample. With a spread of 3:

| Samples above the level | 0.3 million | 3 million | 25 million | 750 million |
|-|-|-|-|-|
| From a file | 0.11 s, 50 MB | 0.3 s, 140 MB | 1.2 s, 290 MB | 23 s, 3.6 GB |
| From a file in no order | 0.4 s, 55 MB | 0.7 s, 145 MB | 1.5 s, 285 MB | |

A probe that rests on a strong root echo for 120,000 shots, with 3.6 million such samples, takes 0.5 s.

## Changing the program
src/main.stet is the command. src/reading.stet reads a scan, src/passes.stet takes its shots through one
pass or two, and src/inspection.stet puts the results together. The rules that those keep are in src/rules/,
and src/proofs/ has only what the proofs need along the way.

A module's tests are beside it. src/command/ tests the whole command, with a file for each subject, and the
scripts in test/ run the built program. src/model.tests and src/plain.tests are the slow and the plain
versions that the code is compared with. A change has to pass both of these:

    stet prove --thorough
    stet test --thorough --scripts
