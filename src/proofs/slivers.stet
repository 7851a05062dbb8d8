part of slivers

spec fn is_within(part: Stretch, whole: Stretch) -> Bool {
  whole.from_mm <= part.from_mm and part.to_mm <= whole.to_mm
}

// Each row that was found lies within one of these, so it's no longer than that is.
spec fn are_made_of(rows: [Stretch], found: [Stretch], limit_mm: Int) -> Bool {
  go_right_around(rows, end_of(found))
    and changes_only_slivers(found, rows, limit_mm)
    and every part in found {
      every row in rows {
        if overlap(part, row) { is_within(part, row) }
      }
    }
}

spec fn is_run_of(run: Stretch, rows: [Stretch]) -> Bool {
  every row in rows {
    if overlap(row, run) { is_within(row, run) and row.status == run.status }
  }
}

proof fn runs_are_made_of(runs: [Stretch], rows: [Stretch], found: [Stretch], limit_mm: Int) {
  require go_right_around(found, end_of(found)), are_made_of(rows, found, limit_mm)
  require go_right_around(runs, end_of(found)), every run in runs { is_run_of(run, rows) }

  claim are_made_of(runs, found, limit_mm)

  prove every part in found {
    every run in runs {
      if overlap(part, run) {
        any row in rows { overlap(part, row) and overlap(row, run) }
      }
    }
  } by {
    mm = max(part.from_mm, run.from_mm)
    prove any row in rows { row.from_mm <= mm < row.to_mm }
  }
}
