# Reviews

## 2027-01-07, at d722f05
Tried on the built program, with nothing wrong but what's below: about 6,000 random setups and scans,
against a model of positions, strengths, findings and beam spread; 2,000 patchy pipes, against a model of
joining slivers; scans that were piped, doubled, cut short or replaced while being read, or had amplitudes
that look like headers; outputs through links, to a full disk and interrupted; bad setups; and the largest
shots and pipe. The setups below are examples/setup.json, with the changes that are named.

### Bug: with `beam_spread_deg`, a probe that rests on a strong root echo takes minutes
- **Input.** `"beam_spread_deg": 3`, and 120,000 copies of one shot, as from a probe that's left for two
  minutes at 1,000 pulses a second (338 MB). It's at 5,000 µm around and offset -35,000 µm, faces `R`, has
  contact 90, and has 1,400 samples, from 5,000 ns and 50,000 ps apart. Sample `i` is
  `100 + round(16000 * exp(-(0.081 * i - 41.5) ** 2))`, an echo of about 200% from the root.
- **Right answer.** The report within a second or so. There are 3.6 million samples above the level, and
  README.md gives 0.3 s for 3 million. Without the setting, this scan takes 0.05 s.
- **What it did.** It took 143 s, and put nothing down to spread. 20,000 shots took 7 s and 40,000 took 26 s,
  but only 0.1 s with 7500 in place of 16000. With a little noise in the amplitudes and 0.05 mm of jitter in
  the positions, 40,000 took 40 s, and 120,000 were stopped after five minutes.

### Gaps, for the owner to decide
Each was seen. The first four end in "CLEAR all the way around" and exit code 0.
1. **A dead channel passes unless it reads exactly 0.** Every sample was 1, or only each shot's first wasn't 0.
2. **So does a saturated one,** if the instrument stops below 65,535. Every sample was 4,095, with a reference
   curve from 16,000 down to 8,300. README.md names this limit.
3. **A circumference that's too small isn't noticed,** if it's over half the true one. A scan of 100 mm, with
   `circumference_mm` of 60, was taken for a second lap, with no warning.
4. **With `one_side_is_enough`, a strong flaw by the root can be taken for the bead.** One of 300%, at offset
   2.5 mm and 19 mm deep, and heard only from the left after the first bounce, was listed as weld shape.
5. **`cat scan | weld-echoes setup - --samples scan` replaces the scan with the list.** NOTES.md says that an
   output can't overwrite an input, and README.md's limits only name redirects.
6. **Joining can hide all poor contact.** With `"join_under_mm": 10`, 4 mm of it between NOT EXAMINED stretches
   gave "0 mm with poor contact". The ticket asks for that, and the weld still fails, but the cause is lost.
