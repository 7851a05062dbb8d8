part of tally

proof fn logs_added(before: [HitLog], after: [HitLog], added: [Member]) {
  require 0 < before.size == after.size
  require every i in 0..before.size - 1 { after[i].members == before[i].members }
  require after[before.size - 1].members == before[before.size - 1].members + added

  claim logged(after) == logged(before) + added

  logs_kept(before[..before.size - 1], after[..before.size - 1])
}

proof fn logs_kept(before: [HitLog], after: [HitLog]) {
  require before.size == after.size, every i, log in before { after[i].members == log.members }

  claim logged(after) == logged(before)

  if before.size > 0 {
    logs_kept(before[..before.size - 1], after[..before.size - 1])
  }
}

proof fn logs_moved(before: [HitLog], after: [HitLog], places: [Size]) {
  require before.size == after.size
  require every i, log in before { after[i].members == log.members.map(it => it.moved(places)) }

  claim logged(after) == logged(before).map(it => it.moved(places))

  if before.size > 0 {
    logs_moved(before[..before.size - 1], after[..before.size - 1], places)
  }
}

proof fn logs_followed(before: [HitLog], after: [HitLog], shots: Int, clusters: Int) {
  require before.size == after.size
  require every i, log in before {
    after[i].members == log.members.map(it => it.after(shots, clusters))
  }

  claim logged(after) == logged(before).map(it => it.after(shots, clusters))

  if before.size > 0 {
    logs_followed(before[..before.size - 1], after[..before.size - 1], shots, clusters)
  }
}
