import sim
import ./coverage { Status }
import ./model

// In these tests, a pipe is drawn with a character for each millimeter.
table symbol(status: Status) -> Char {
  :clear                    => '.'
  :suspect                  => 'S'
  :suspect_and_poor_contact => 'B'
  :poor_contact             => 'p'
  :not_examined             => 'n'
}

fn joined(pipe: Str, limit_mm: SliverLimit) -> Text {
  statuses = pipe.char_list().map(it => {
    Status.all.first_where(status => symbol(status) == it) else panic("it's a status")
  })

  rows = join(model.rows_of(statuses), limit_mm)
  rows.map(row => "{symbol(row.status)}".repeat(row.length_mm())).join("")
}

fn stays(pipe: Str, limit_mm: SliverLimit) -> Bool { joined(pipe, limit_mm) == pipe }

test "a sliver takes the status that both its neighbors have" {
  expect joined("ppp..ppp...", 3) == "pppppppp..."
  expect joined("nnnppnnn...", 3) == "nnnnnnnn..."
  expect joined("SpSnS...B.B...", 3) == "SSSSS...BBB..."
}

test "a stretch of just the limit stays, and so does one between different statuses" {
  expect stays("ppp..ppp...", 2) and stays("p.p.", 1)
  expect stays("ppp.nnn...", 3) and stays("SSS.BBB...", 3)
}

test "a suspect stretch is never a sliver" {
  expect stays("pppSppp...", 3) and stays("pppBppp...", 3) and stays("SSSBSSS...", 3)
}

test "a warning never becomes clear" {
  expect stays("....p....", 4) and stays("....n....", 4) and stays("p....n", 4)
  expect stays("p....p", 4) and stays("n....", 4)
  expect stays("SS.p.SS", 4)
}

test "a warning that stays doesn't hold up the joins beside it" {
  expect joined("....p..p....", 4) == "....pppp...."
  expect joined("p..", 4) == "ppp"
}

test "the shortest is joined first, and of equals, the one that starts lowest" {
  expect joined("nnnnppnpppp....", 4) == "nnnnppppppp...."
  expect joined("nnnnppnnpppp....", 4) == "nnnnnnnnpppp...."
  expect joined("pnpppp....nnnn", 4) == "nnpppp....nnnn"

  // The stretch across the datum starts at the highest position.
  expect joined("pnnpppp....nnnnp", 4) == "ppppppp....nnnnp"
}

test "a joined stretch may itself be a sliver" {
  expect joined("SSp.pSS....", 4) == "SSSSSSS...."
  expect joined("SSp.ppSS....", 4) == "SSppppSS...."
}

test "the first and last rows are one stretch if they have the same status" {
  expect joined(".ppp...ppp.", 3) == "pppp...pppp"
  expect stays("..ppp...ppp.", 3)
}

test "otherwise, they're neighbors" {
  expect joined(".ppp...ppp", 3) == "pppp...ppp"
  expect joined("ppp...ppp.", 3) == "ppp...pppp"
}

test "of just two stretches, each is both neighbors of the other" {
  expect joined("nnppp", 9) == "ppppp" and joined("nnpp", 9) == "pppp"
  expect joined("nppn", 9) == "nnnn" and joined("npppn", 9) == "ppppp"
}

test "a stretch that goes all the way around stays" {
  expect stays(each(".", "p", "nn", "SSS"), 100)
}

fn expect_as_the_model(statuses: [Status], limit_mm: SliverLimit) {
  expect join(model.rows_of(statuses), limit_mm)
    == model.rows_of(model.join_slivers(statuses, limit_mm))
}

test "every pipe of up to 6 mm is joined as the model does it" {
  for size in 1..=6 {
    for code in 0..5.pow(size) {
      statuses = List.filled_by(size, mm => Status.all[code / 5.pow(mm) % 5])
      for limit_mm in [2, 3, 4, 7] { expect_as_the_model(statuses, limit_mm) }
    }
  }
}

// A pipe has only a few statuses, so that neighbors often match.
test "a patchy pipe is joined as the model does it" (palette: [Status; 3]) {
  longest_mm = sim.one_of([2, 4, 12, 110])
  var statuses = List<Status>()
  for _ in 0..1 + Sim.below(30) {
    statuses.grow_by(1 + Sim.below(longest_mm), sim.one_of(palette))
  }

  expect_as_the_model(statuses, 1 + Sim.below(min(3 * longest_mm, 100)))
}
