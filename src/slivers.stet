// Joins stretches that are too short to chalk on a pipe into their neighbors. A row is a stretch as
// it's printed, so the one stretch that runs across the datum has both the last row and the first.
part proofs/slivers

import ./coverage { Stretch, go_right_around }
import ./setup { SliverLimit }

// A join only makes a longer stretch, and every other stretch's neighbors keep their statuses. So
// going around once for each length joins the shortest first, and leaves none that can be joined.
pub fn join(stretches: [Stretch], limit_mm: SliverLimit) -> List<Stretch> {
  proved require go_right_around(stretches, end_of(stretches))

  claim go_right_around(result, end_of(stretches))
  claim changes_only_slivers(stretches, result, limit_mm)

  var rows = copy stretches
  for length_mm in 1..limit_mm {
    invariant are_made_of(rows, stretches, limit_mm)

    last = rows.size - 1
    for at in 0..rows.size {
      if rows[at].length_mm() == length_mm { take_neighbors_status(edit rows, at, at) }
    }

    if rows[last].status == rows[0].status
        and rows[last].length_mm() + rows[0].length_mm() == length_mm {
      take_neighbors_status(edit rows, last, 0)
    }

    prove are_made_of(rows, stretches, limit_mm)
    runs = merged(rows)
    proof runs_are_made_of(runs, rows, stretches, limit_mm)
    rows = runs
  }

  rows
}

// The stretch begins in row `start` and ends in row `end`. A row that's only part of a stretch
// already has a neighbor's status, so it never changes by itself.
fn take_neighbors_status(edit rows: List<Stretch>, start: Size, end: Size) {
  if rows[start].status is :suspect | :suspect_and_poor_contact { return }

  before = rows[if start == 0 { rows.size - 1 } else { start - 1 }].status
  after = rows[if end == rows.size - 1 { 0 } else { end + 1 }].status

  // However short a warning is, it can't be reported as clear.
  if before != after or before is :clear { return }

  rows[start].status = before
  rows[end].status = before
}

// Makes one row of each run that has the same status.
fn merged(rows: [Stretch]) -> List<Stretch> {
  proved require go_right_around(rows, end_of(rows))

  claim go_right_around(result, end_of(rows))
  claim every run in result { is_run_of(run, rows) }

  var runs = List<Stretch>(), current = rows[0]
  for at in 1..rows.size {
    invariant go_right_around(runs + [current], rows[at - 1].to_mm)
    invariant is_run_of(current, rows) and every run in runs { is_run_of(run, rows) }

    if rows[at].status == current.status {
      current.to_mm = rows[at].to_mm
    } else {
      runs.push(current)
      current = rows[at]
    }
  }

  runs.push(current)
  runs
}

// Wherever a status has changed, that place was in a sliver, and it isn't clear now.
pub spec fn changes_only_slivers(found: [Stretch], joined: [Stretch], limit_mm: Int) -> Bool {
  every before in found {
    every after in joined {
      if overlap(before, after) and before.status != after.status {
        is_sliver(before, found, limit_mm) and after.status is not :clear
      }
    }
  }
}

// Whether this row's whole stretch is a sliver.
spec fn is_sliver(row: Stretch, rows: [Stretch], limit_mm: Int) -> Bool {
  (some(first), some(last)) = (rows.first(), rows.last()) else return false
  is_across_datum = first != last and first.status == last.status and (row == first or row == last)
  length_mm = if is_across_datum {
    first.to_mm - first.from_mm + last.to_mm - last.from_mm
  } else {
    row.to_mm - row.from_mm
  }

  length_mm < limit_mm and row.status is not :suspect | :suspect_and_poor_contact
}

pub spec fn end_of(rows: [Stretch]) -> Int { rows.last()?.to_mm else 0 }

spec fn overlap(a: Stretch, b: Stretch) -> Bool { a.from_mm < b.to_mm and b.from_mm < a.to_mm }
