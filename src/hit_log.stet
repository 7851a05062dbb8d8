// Keeps a batch's hits for --samples, in about 3 bytes each. Only a hit's place in its shot and its
// amplitude are kept, and it's located again when it's listed.
import ./beam { lanes }
import ./findings { Member, members_of }
import ./locate { Hits, Locator }
import ./scan { Facing, Shot }
import ./screen { Picks }

// What it takes to locate a shot's samples, in the narrow types that the scan file has.
data LoggedShot {
  number: u32,
  around_um: u32,
  probe_um: i32,
  start_ns: u32,
  interval_ps: u32,
  facing: Facing,
}

// Neighboring hits of one shot and one cluster, each under 256 samples after the one before it.
// `shot` and `first` are positions in the log's lists.
pub data Run { cluster: u32, shot: u32, first: u32, first_sample: u16, count: u16 }

pub type HitLog {
  pub readonly runs: List<Run> = [],
  shots: List<LoggedShot> = [],
  // The low byte of each hit's sample number.
  low_bytes: List<u8> = [],
  amplitudes: List<u16> = [],
  // These are added to the numbers of the shots and of the clusters.
  first_shot: u32 = 0,
  pub readonly first_cluster: Size = 0,
  // What each of the hits was, and which cluster has it now.
  pub readonly members: ProofOnly<List<Member>> = proof_only([]),
}
  claim @amplitudes.size == @members.size and are_low_bytes(@low_bytes, @members)

  // Each hit is in exactly one run, which has its shot, its sample and its cluster.
  claim every i in 0..@members.size { @runs.count(run => run.has(i)) == 1 }
  claim every run in @runs { run.lists(@members, @shots, @first_shot, @first_cluster) }

// It hasn't been made to follow another log, so hits can still be added.
pub spec fn HitLog.is_open(self) -> Bool { @first_shot == 0 and @first_cluster == 0 }

pub fn HitLog.new() -> HitLog {
  claim result.is_open() and result.members == []

  HitLog {}
}

// Adds a shot's hits from number `from` up to `to`, which are in one cluster.
pub inline fn HitLog.add(edit self, shot: Shot, hits: Hits, from: Size, to: Size, cluster: Size) {
  require from < to
  proved require @is_open() and to <= hits.count and hits.is_in_order()

  claim @is_open() and @members == old @members + members_of(hits, from, to, cluster)

  if @shots.last()?.number != hits.shot {
    @shots.push(LoggedShot {
      number: hits.shot,
      around_um: u32(shot.around_um),
      probe_um: i32(shot.probe_um),
      start_ns: u32(shot.start_ps / 1000),
      interval_ps: u32(shot.interval_ps),
      facing: shot.facing,
    })
  }

  samples = hits.samples[from..to]
  first = @amplitudes.size
  @amplitudes.extend(hits.amplitudes[from..to])
  @low_bytes.grow_by(samples.size, 0)
  edit low_bytes = @low_bytes[first..first + samples.size]
  for i, sample in samples { low_bytes[i] = u8.wrap(sample) }

  @members = proof_only(@members + members_of(hits, from, to, cluster))

  var start: Size = 0
  while start < samples.size {
    invariant every run in @runs {
      run.lists(@members, @shots, 0, 0) and run.first + run.count <= first + start
    }

    end = start + size_of_run(samples[start..])
    @runs.push(Run {
      cluster: u32(cluster),
      shot: u32(@shots.size - 1),
      first: u32(first + start),
      first_sample: samples[start],
      count: u16(end - start),
    })

    start = end
  }
}

inline fn size_of_run(samples: [u16]) -> Size {
  claim min(samples.size, 1) <= result <= samples.size
  claim every i in 1..result { samples[i] - samples[i - 1] < 256 }

  for i in 1..samples.size {
    if Int(samples[i]) - samples[i - 1] > u8.max_value() { return i }
  }

  samples.size
}

// Gives back the room that the lists had for growing.
pub fn HitLog.shrink(edit self) {
  claim @members == old @members

  @runs.shrink_to_fit()
  @shots.shrink_to_fit()
  @low_bytes.shrink_to_fit()
  @amplitudes.shrink_to_fit()
}

// Makes the log's shots and clusters follow those of earlier batches.
pub fn HitLog.follow(edit self, shots: u32, clusters: Size) {
  claim @members == (old @members).map(it => it.after(shots, clusters))

  @members = proof_only(@members.map(it => it.after(shots, clusters)))
  @first_shot += shots
  @first_cluster += clusters
}

// Cluster number i becomes number `places[i]`.
pub fn HitLog.renumber(edit self, places: [Size]) {
  claim @members == (old @members).map(it => it.moved(places))
  claim @first_cluster == 0

  for edit run in @runs { run.cluster = u32(places[@first_cluster + run.cluster]) }
  @members = proof_only(@members.map(it => it.moved(places)))
  @first_cluster = 0
}

// A cluster's runs stay in the order of the scan.
pub fn HitLog.sort_by_cluster(edit self) {
  claim @members == old @members and @first_cluster == old @first_cluster

  @runs.sort_by_int(run => run.cluster)
}

// Replaces `hits` with the run's. `picks` is only scratch space.
pub fn HitLog.locate(self, locator: Locator, run: Run, edit picks: Picks, edit hits: Hits) {
  proved require @runs.has(run)

  // They're the samples that were logged, and the run's cluster is theirs.
  claim hits.count == run.count and hits.is_in_wall(locator.probe.wall_um)
  claim every i in 0..hits.count {
    @members.get(run.first + i) is some(it)
      and it.echo.shot == hits.shot
      and it.echo.sample == hits.samples[i]
      and it.owner == @first_cluster + run.cluster
  }

  (first, count) = (Int(run.first), Int(run.count))
  picks.count = count
  picks.samples.grow_to(count + lanes, 0)
  picks.amplitudes.grow_to(count + lanes, 0)
  picks.amplitudes[..count].copy_from(@amplitudes[first..first + count])

  var sample = run.first_sample
  for i, low_byte in @low_bytes[first..first + count] {
    invariant sample == @members[first + max(i - 1, 0)].echo.sample
    invariant every done in 0..i { picks.samples[done] == @members[first + done].echo.sample }

    sample += low_byte -% u8.wrap(sample)
    picks.samples[i] = sample
  }

  locator.locate(@first_shot + @shots[run.shot].number, @shot_of(run), picks, edit hits)
}

pub inline fn HitLog.shot_of(self, run: Run) -> Shot {
  logged = @shots[run.shot]
  Shot {
    around_um: logged.around_um,
    probe_um: logged.probe_um,
    facing: logged.facing,
    start_ps: 1000 * Int(logged.start_ns),
    interval_ps: logged.interval_ps,
    // Neither of these has a bearing on where a sample is.
    contact_percent: 0,
    sample_count: 0,
  }
}

spec fn are_low_bytes(low_bytes: [u8], members: [Member]) -> Bool {
  low_bytes.size == members.size and every i, it in members {
    0 <= it.echo.sample <= u16.max_value() and low_bytes[i] == it.echo.sample % 256
  }
}

spec fn Run.has(self, i: Int) -> Bool { @first <= i < @first + @count }

spec fn Run.lists(
  self,
  members: [Member],
  shots: [LoggedShot],
  first_shot: Int,
  first_cluster: Int,
) -> Bool {
  end = @first + @count
  @first < end <= members.size
    and @shot < shots.size
    and members[@first].echo.sample == @first_sample
    and (every i in @first + 1..end {
      0 <= members[i].echo.sample - members[i - 1].echo.sample < 256
    })
    and every i in @first..end {
      members[i].echo.shot == first_shot + shots[@shot].number
        and members[i].owner == first_cluster + @cluster
    }
}
