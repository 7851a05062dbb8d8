import ./coverage { Status }
import ./fixtures { example_setup, hit_at, totals_of }

fn last_words(text: Str) -> List<Text> {
  text.lines()[2..].map(line => copy line.words().last() else "")
}

test "every finding has a row, with its count" {
  hits = List.filled_by(90, i => List.filled(i + 1, hit_at(10 * i))).flat_map(it => it)
  expect last_words(findings_table(totals_of(example_setup(), hits).findings))
    == List.filled_by(90, i => "{i + 1}")
}

test "every stretch has a row, which only says clear if it is" {
  stretches = List.filled_by(1000, mm => {
    Stretch { from_mm: mm, to_mm: mm + 1, status: Status.all[mm % Status.all.size] }
  })

  rows = stretches_table(stretches).lines()[2..].map(row => row.words().list().join(" "))
  expect rows == stretches.map(it => "{it.from_mm} {it.to_mm} {it.status.title}")
  for i, row in rows {
    expect row.lower_ascii().contains("clear") == (stretches[i].status is :clear)
  }
}
