import ./fixtures { example_setup, example_shot, full_plan }
import ./reach { PointSet }

test "a shot that misses the weld isn't taken for the one before it" {
  miss = each(
    Shot { ..example_shot(), probe_um: 30_000 },
    Shot { ..example_shot(), facing: :left },
    Shot { ..example_shot(), start_ps: 60_000_000 },
    Shot { ..example_shot(), interval_ps: 1000 },
    Shot { ..example_shot(), sample_count: 100 },
  )
  job = Job(example_setup(), full_plan(example_setup()))
  var builder = PortionBuilder(job)
  for shot in [example_shot(), example_shot(), miss, miss, example_shot()] {
    builder.add(job, shot, List.filled(2 * Int(shot.sample_count), u8(1)))
  }

  swept: PointSet = 0b10000_11000
  expect builder.finish().kept is :tallied(tallied)
    and tallied.visits.map(it => it.outcome.points) == [swept, swept, 0, 0, swept]
}
