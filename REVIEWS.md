# Reviews

## 2027-01-07, at d722f05
Tried on the built program, with nothing wrong but what's below: about 6,000 random setups and scans,
against a model of positions, strengths, findings and beam spread; 2,000 patchy pipes, against a model of
joining slivers; scans that were piped, doubled, cut short or replaced while being read, or had amplitudes
that look like headers; outputs through links, to a full disk and interrupted; bad setups; and the largest
shots and pipe. The setups below are examples/setup.json, with the changes that are named.

### Bug: with `beam_spread_deg`, a probe that rests on a strong root echo takes minutes
- **Input.** `"beam_spread_deg": 3`, and 120,000 copies of one shot, as from a probe that's left for two
  minutes at 1,000 pulses a second (338 MB). It's at 5,000 µm around and offset -35,000 µm, faces `R`, has
  contact 90, and has 1,400 samples, from 5,000 ns and 50,000 ps apart. Sample `i` is
  `100 + round(16000 * exp(-(0.081 * i - 41.5) ** 2))`, an echo of about 200% from the root.
- **Right answer.** The report within a second or so. There are 3.6 million samples above the level, and
  README.md gives 0.3 s for 3 million. Without the setting, this scan takes 0.05 s.
- **What it did.** It took 143 s, and put nothing down to spread. 20,000 shots took 7 s and 40,000 took 26 s,
  but only 0.1 s with 7500 in place of 16000. With a little noise in the amplitudes and 0.05 mm of jitter in
  the positions, 40,000 took 40 s, and 120,000 were stopped after five minutes.

### Gaps, for the owner to decide
Each was seen. The first four end in "CLEAR all the way around" and exit code 0.
1. **A dead channel passes unless it reads exactly 0.** Every sample was 1, or only each shot's first wasn't 0.
2. **So does a saturated one,** if the instrument stops below 65,535. Every sample was 4,095, with a reference
   curve from 16,000 down to 8,300. README.md names this limit.
3. **A circumference that's too small isn't noticed,** if it's over half the true one. A scan of 100 mm, with
   `circumference_mm` of 60, was taken for a second lap, with no warning.
4. **With `one_side_is_enough`, a strong flaw by the root can be taken for the bead.** One of 300%, at offset
   2.5 mm and 19 mm deep, and heard only from the left after the first bounce, was listed as weld shape.
5. **`cat scan | weld-echoes setup - --samples scan` replaces the scan with the list.** NOTES.md says that an
   output can't overwrite an input, and README.md's limits only name redirects.
6. **Joining can hide all poor contact.** With `"join_under_mm": 10`, 4 mm of it between NOT EXAMINED stretches
   gave "0 mm with poor contact". The ticket asks for that, and the weld still fails, but the cause is lost.

## 2027-01-07, second review, at 34984a4
The code is as it was, so the bug and the gaps above are still open. Tried on the built program, with nothing
wrong but what's below: 24,000 setups and scans at the ends of their ranges, for crashes, positions and valid
SVG; 20,000 scans against a model of check points, stretches and "Never reached" lines; amplitudes at the level,
and one above it; a 4.5 GB scan, from a file and a pipe; 1 to 64 cores; named pipes, closed streams and odd
paths; and both raster scans with wide beams, heavy noise and long curves. The slowest of those took 16 s, for
a reference curve of 1,000 points on the irregular scan. The setups below are examples/setup.json.

Both bugs are small. They're at the very edge of a rule, and can fail a weld that would otherwise be clear.

### Bug: a sample that's exactly at the level can be reported
- **Input.** A shot at 10,000 µm around and offset -50,000 µm, that faces `R`, has contact 90, and has 2,601
  samples, from 5,000 ns and 10,000 ps apart. They're all 100 but the last, which is 3,894.
- **Right answer.** No sample is above the level. The last one's path is 42.12 mm, where the reference is 7,788,
  so it's exactly 50%. NOTES.md says "A sample that's exactly at the level isn't reported", and allows no margin.
- **What it did.** It reported that sample, and a scan that was otherwise clear got "4 mm suspect" and exit code 1.
  The same amplitude and path, as sample 520 of a shot with 50,000 ps between samples, left it CLEAR. In a shot
  of 7,000 samples with the first timing, 17 of the 645 that could be exactly at the level were reported.

### Bug: a sample that's exactly at the wedge delay is probe noise in one shot, and a likely flaw in another
- **Input.** The same shot at offset -30,000 µm, with samples from 0 ns and 10,000 ps apart. The first 501 are
  30,000, so the last of those is at 5 µs, the wedge delay. Then come 50 of 100.
- **Right answer.** The same kind for that instant, however the shot was sampled. By NOTES.md's words it's a
  likely flaw, since it isn't *before* the delay, though README.md doesn't count it as *after* the delay either.
- **What it did.** It was a likely flaw of 187.5% in parent metal, and failed a scan that was otherwise clear.
  With samples 50,000 ps apart, or starting at 5,000 ns, the sample at 5 µs was probe noise and the scan was CLEAR.

### Gaps, for the owner to decide
Each was seen. README.md names the limits behind the first two, and both leave a crack in a clear stretch.
1. **A scan that never comes near the root can clear it.** The deepest check points are 2 mm above the inner
   surface. With make_scan.py's `STANDOFFS` at the odd numbers from 19 to 81, less 31 to 39, no beam passes within
   half its width of the root crack. That 180% crack went unlisted, 984 to 14 mm was clear, and there was no
   "Never reached" line.
2. **Beam spread can hide a crack even from both sides,** which is README.md's remedy. With `"beam_spread_deg": 3`,
   each side had make_raster.py's `echo(standoff, 2, 20.5, 1.5)`, a root bead of 150%, and `echo(standoff, 0, 21, 0.7)`,
   a crack of 70% on the bead's centerline, at standoffs from 15 to 80. It was CLEAR. The crack alone failed the weld.
3. **A bead with a height of 0 is still drawn** in the report's cross-section, as `^^^`, though README.md offers that
   as a way to say that it's ground flush.

## Fixed since those reviews
All three bugs, the first review's gap 5 (a piped scan was replaced) and the second's gap 1 (an unscanned root
was clear). The other gaps are still open.
