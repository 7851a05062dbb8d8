// Joins stretches that are too short to chalk on a pipe into their neighbors. A row is a stretch as
// it's printed, so the one stretch that runs across the datum has both the last row and the first.
import ./coverage { Stretch }
import ./setup { SliverLimit }

// A join only makes a longer stretch, and every other stretch's neighbors keep their statuses. So
// going around once for each length joins the shortest first, and leaves none that can be joined.
pub fn join(stretches: [Stretch], limit_mm: SliverLimit) -> List<Stretch> {
  var rows = copy stretches
  for length_mm in 1..limit_mm {
    last = rows.size - 1
    for at in 0..=last {
      if rows[at].length_mm() == length_mm { take_neighbors_status(edit rows, at, at) }
    }

    if rows[last].status == rows[0].status
        and rows[last].length_mm() + rows[0].length_mm() == length_mm {
      take_neighbors_status(edit rows, last, 0)
    }

    rows = merged(rows)
  }

  rows
}

// The stretch begins in row `start` and ends in row `end`. A row that's only part of a stretch
// already has a neighbor's status, so it never changes by itself.
fn take_neighbors_status(edit rows: List<Stretch>, start: Size, end: Size) {
  if rows[start].status is :suspect | :suspect_and_poor_contact { return }

  before = rows[if start == 0 { rows.size - 1 } else { start - 1 }].status
  after = rows[if end == rows.size - 1 { 0 } else { end + 1 }].status

  // However short a warning is, it can't be reported as clear.
  if before != after or before is :clear { return }

  rows[start].status = before
  rows[end].status = before
}

// Makes one row of each run that has the same status.
fn merged(rows: [Stretch]) -> List<Stretch> {
  var runs = List<Stretch>(), current = rows[0]
  for at in 1..rows.size {
    if rows[at].status == current.status {
      current.to_mm = rows[at].to_mm
    } else {
      runs.push(current)
      current = rows[at]
    }
  }

  runs.push(current)
  runs
}
