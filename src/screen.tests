import ./fixtures { amplitude_bytes, any_between, example_setup, example_shot }
import ./model

fn Screen.check(edit self, shot: Shot, edit picks: Picks) {
  setup = example_setup()
  amplitudes = List.filled_by(shot.sample_count, _ => u16(any_between(0, 9000)))
  @pick(Level(setup), shot, amplitude_bytes(amplitudes), edit picks)
  expected = model.shot_hits(setup, 0, shot, amplitudes).map(hit => hit.sample)
  expect picks.samples[..picks.count] == expected
  expect picks.amplitudes[..picks.count] == expected.map(sample => amplitudes[sample])
}

test "earlier shots don't change what's picked" (shots: [(Bool, Bool, u8); 6]) {
  var screen = Screen(), picks = Picks {}
  for (is_late, is_sparse, sample_count) in shots {
    start_ps = if is_late { 30_000_000 } else { 0 }
    interval_ps = if is_sparse { 400_000 } else { 100_000 }
    screen.check(Shot { ..example_shot(), start_ps, interval_ps, sample_count }, edit picks)
  }
}

test "limits are forgotten once there are too many" {
  var screen = Screen { kept_limits: max_kept_limits - 1 }, picks = Picks {}
  screen.check(Shot { ..example_shot(), sample_count: 0 }, edit picks)
  screen.check(Shot { ..example_shot(), start_ps: 0, sample_count: 100 }, edit picks)
  expect screen.limits.size == 1
}
