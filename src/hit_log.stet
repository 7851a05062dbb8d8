// Keeps a batch's hits for --samples, in about 3 bytes each. Only a hit's place in its shot and its
// amplitude are kept, and it's located again when it's listed.
import ./beam { lanes }
import ./locate { Hits, Locator }
import ./scan { Facing, Shot }
import ./screen { Picks }

// What it takes to locate a shot's samples, in the narrow types that the scan file has.
data LoggedShot {
  number: u32,
  around_um: u32,
  probe_um: i32,
  start_ns: u32,
  interval_ps: u32,
  facing: Facing,
}

// Neighboring hits of one shot and one cluster, each under 256 samples after the one before it.
// `shot` and `first` are positions in the log's lists.
pub data Run { cluster: u32, shot: u32, first: u32, first_sample: u16, count: u16 }

pub type HitLog {
  pub readonly runs: List<Run> = [],
  shots: List<LoggedShot> = [],
  // The low byte of each hit's sample number.
  low_bytes: List<u8> = [],
  amplitudes: List<u16> = [],
  // These are added to the numbers of the shots and of the clusters.
  first_shot: u32 = 0,
  first_cluster: Size = 0,
}

pub fn HitLog.new() -> HitLog { HitLog {} }

// Adds a shot's hits from number `from` up to `to`, which are in one cluster.
pub inline fn HitLog.add(edit self, shot: Shot, hits: Hits, from: Size, to: Size, cluster: Size) {
  require from < to

  if @shots.last()?.number != hits.shot {
    @shots.push(LoggedShot {
      number: hits.shot,
      around_um: u32(shot.around_um),
      probe_um: i32(shot.probe_um),
      start_ns: u32(shot.start_ps / 1000),
      interval_ps: u32(shot.interval_ps),
      facing: shot.facing,
    })
  }

  samples = hits.samples[from..to]
  first = @amplitudes.size
  @amplitudes.extend(hits.amplitudes[from..to])
  @low_bytes.grow_by(samples.size, 0)
  edit low_bytes = @low_bytes[first..first + samples.size]
  for i, sample in samples { low_bytes[i] = u8.wrap(sample) }

  var start: Size = 0
  while start < samples.size {
    end = start + size_of_run(samples[start..])
    @runs.push(Run {
      cluster: u32(cluster),
      shot: u32(@shots.size - 1),
      first: u32(first + start),
      first_sample: samples[start],
      count: u16(end - start),
    })

    start = end
  }
}

inline fn size_of_run(samples: [u16]) -> Size {
  for i in 1..samples.size {
    if Int(samples[i]) - samples[i - 1] > u8.max_value() { return i }
  }

  samples.size
}

// Gives back the room that the lists had for growing.
pub fn HitLog.shrink(edit self) {
  @runs.shrink_to_fit()
  @shots.shrink_to_fit()
  @low_bytes.shrink_to_fit()
  @amplitudes.shrink_to_fit()
}

// Makes the log's shots and clusters follow those of earlier batches.
pub fn HitLog.follow(edit self, shots: u32, clusters: Size) {
  @first_shot += shots
  @first_cluster += clusters
}

// Cluster number i becomes number `places[i]`.
pub fn HitLog.renumber(edit self, places: [Size]) {
  for edit run in @runs { run.cluster = u32(places[@first_cluster + run.cluster]) }
  @first_cluster = 0
}

// A cluster's runs stay in the order of the scan.
pub fn HitLog.sort_by_cluster(edit self) { @runs.sort_by_int(run => run.cluster) }

// Replaces `hits` with the run's. `picks` is only scratch space.
pub fn HitLog.locate(self, locator: Locator, run: Run, edit picks: Picks, edit hits: Hits) {
  (first, count) = (Int(run.first), Int(run.count))
  picks.count = count
  picks.samples.grow_to(count + lanes, 0)
  picks.amplitudes.grow_to(count + lanes, 0)
  picks.amplitudes[..count].copy_from(@amplitudes[first..first + count])

  var sample = run.first_sample
  for i, low_byte in @low_bytes[first..first + count] {
    sample += low_byte -% u8.wrap(sample)
    picks.samples[i] = sample
  }

  logged = @shots[run.shot]
  shot = Shot {
    around_um: logged.around_um,
    probe_um: logged.probe_um,
    facing: logged.facing,
    start_ps: 1000 * Int(logged.start_ns),
    interval_ps: logged.interval_ps,
    // Neither of these has a bearing on where a sample is.
    contact_percent: 0,
    sample_count: 0,
  }

  locator.locate(@first_shot + logged.number, shot, picks, edit hits)
}
