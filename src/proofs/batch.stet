part of batch

// They're the shot's hits, and are fit to be tallied.
spec fn Job.are_hits_of(self, trace: Trace, hits: Hits) -> Bool {
  hits.count <= min(65_535, hits.kinds.size)
    and hits.is_in_order()
    and hits.goes_one_way()
    and hits.is_in_wall(@setup.wall_mm.units)
    and hits.around_um == trace.shot.around_um
    and @finds([trace], hits.echoes(), hits.shot)
}

proof fn finds_the_picks(job: Job, trace: Trace, picks: Picks, hits: Hits) {
  require picks.is_in_order(),
    hits.count == picks.count,
    hits.count <= hits.samples.size,
    hits.around_um == trace.shot.around_um
  require every i in 0..hits.count {
    hits.samples[i] == picks.samples[i]
      and hits.echo(i).is_fairly_labeled(job.setup)
      and (hits.echo(i).kind is :probe)
        == job.locator.probe.is_in_wedge(trace.shot, hits.samples[i])
  }

  require every sample: u16 {
    picks.samples[..picks.count].has(sample) == job.locator.is_loud(trace, sample)
  }

  claim job.finds([trace], hits.echoes(), hits.shot)

  echoes = hits.echoes()
  prove echoes.size == picks.count
    and every i in 0..picks.count { echoes[i].is_from(hits.shot, picks.samples[i]) }
  prove every sample: Int {
    echoes.count(echo => echo.is_from(hits.shot, sample)) == Int(job.locator.is_loud(trace, sample))
  } by {
    counts_once(echoes, hits.shot, sample)
  }
}

proof fn counts_once(echoes: [Echo], shot: Int, sample: Int) {
  require every j in 0..echoes.size {
    every i in 0..j { echoes[i].sample < echoes[j].sample }
  }

  claim echoes.count(echo => echo.is_from(shot, sample))
    == Int(any echo in echoes { echo.is_from(shot, sample) })

  if echoes.size > 0 { counts_once(echoes[..echoes.size - 1], shot, sample) }
}

// What's true of some shots, and of those that follow them, is true of them all.
pub proof fn joins(
  job: Job,
  traces: [Trace],
  echoes: [Echo],
  visits: [Visit],
  more_traces: [Trace],
  more_echoes: [Echo],
  more_visits: [Visit],
) {
  require job.finds(traces, echoes, 0), job.records(traces, echoes, visits, 0)
  require job.finds(more_traces, more_echoes, traces.size),
    job.records(more_traces, more_echoes, more_visits, traces.size)

  claim job.finds(traces + more_traces, echoes + more_echoes, 0)
  claim job.records(traces + more_traces, echoes + more_echoes, visits + more_visits, 0)
}

// A batch's shots can be numbered from any other shot on.
pub proof fn renumbers(job: Job, traces: [Trace], echoes: [Echo], visits: [Visit], first: Int) {
  require job.finds(traces, echoes, 0), job.records(traces, echoes, visits, 0)

  claim job.finds(traces, echoes.map(it => it.after(first)), first)
  claim job.records(traces, echoes.map(it => it.after(first)), visits, first)

  later = echoes.map(it => it.after(first))
  prove every i in 0..traces.size {
    every sample: Int {
      later.count(echo => echo.is_from(first + i, sample))
        == echoes.count(echo => echo.is_from(i, sample))
    }
  }
}

proof fn labels_the_hits(job: Job, whole_scan: [Trace], trace: Trace, hits: Hits) {
  require hits.count <= hits.samples.size
  require every i in 0..hits.count {
    (kind, sample) = (hits.echo(i).kind, hits.samples[i])
    (kind is :shape) == job.locator.is_shape(trace.shot, sample)
      and if kind is :spread { job.excuses(whole_scan, trace, sample) }
  }

  claim job.labels(whole_scan, [trace], hits.echoes(), hits.shot)
}

// The second shots' echoes are numbered from `first`, and have been put after the others.
pub proof fn labels_both(
  job: Job,
  whole_scan: [Trace],
  traces: [Trace],
  echoes: [Echo],
  more_traces: [Trace],
  more_echoes: [Echo],
  first: Int,
  all_traces: [Trace],
  all_echoes: [Echo],
) {
  require job.labels(whole_scan, traces, echoes, 0),
    job.labels(whole_scan, more_traces, more_echoes, first)
  require all_traces == traces + more_traces
  require all_echoes == echoes + more_echoes.map(it => it.after(traces.size - first))

  claim job.labels(whole_scan, all_traces, all_echoes, 0)
}

pub proof fn explains_by_its_own_shots(
  job: Job,
  whole_scan: [Trace],
  traces: [Trace],
  echoes: [Echo],
) {
  require whole_scan == traces, job.labels(whole_scan, traces, echoes, 0)

  claim job.labels(traces, traces, echoes, 0)
}
