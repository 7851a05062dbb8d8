import ./fixtures { amplitude_bytes, any_between, any_setup, any_shot }
import ./locate { Hit }
import ./model
import ./screen { Screen }

// The claims only cover which sample a line of --samples is, and not where it's placed again.
test "a logged hit is located again just as it was" (is_extreme: Bool, first_shot: u16) {
  setup = any_setup(is_extreme)
  shot = Shot { ..any_shot(is_extreme, max_samples: 70), around_um: any_between(0, 999_999) }
  amplitudes = List.filled_by(shot.sample_count, _ => u16(any_between(0, 65_535)))
  locator = Locator(setup)
  var screen = Screen(), picks = Picks {}, hits = Hits {}, log = HitLog()
  screen.pick(locator.level, shot, amplitude_bytes(amplitudes), edit picks)
  locator.locate(7, shot, picks, edit hits)
  if hits.count > 0 { log.add(shot, hits, 0, hits.count, 0) }
  log.follow(first_shot, 0)

  var listed = List<Hit>()
  for run in log.runs {
    log.locate(locator, run, edit picks, edit hits)
    listed.append(List.filled_by(hits.count, i => hits.at(i)))
  }

  expect listed == model.shot_hits(setup, u32(first_shot) + 7, shot, amplitudes)
}
