import ./fixtures { any_between, any_hits, any_setup, example_setup, hit_at, totals_of }
import ./model
import ./setup { Mm }

test "multiplying finds the cell that dividing would, on each side of an edge" (
  columns: CellCount,
  rows: CellCount,
  is_extreme: Bool,
) {
  heat_affected_mm = if is_extreme { 10_000 } else { 3 }
  view =
    View(Setup { ..any_setup(is_extreme), heat_affected_mm: Mm.units(1000 * heat_affected_mm) })
  layout = Layout(view, columns, rows)
  edge_um = (any_between(0, columns) * view.width_um()).ceil_div(columns)
  level_um = (any_between(0, rows) * (view.wall_um + 1)).ceil_div(rows)
  for back in [0, 1] {
    across_um = (edge_um - back).clamp(0, view.width_um() - 1)
    depth_um = (level_um - back).clamp(0, view.wall_um)
    expect layout.cell_at(u32(depth_um), u32(across_um))
      == depth_um * rows / (view.wall_um + 1) * columns + across_um * columns / view.width_um()
  }
}

test "of flaws that are as strong as each other, the first finding is shown" {
  hits = each([100, 300, 500], [500, 100, 300], [300, 500, 100]).map(around => hit_at(around))
  expect totals_of(example_setup(), hits).section.sketch_spots().filter_map(it => it)
    == [Spot { kind: :flaw, finding: 0 }]
}

test "the grids are exactly those that drawing each finding's hits gives" (_run: u8) {
  setup = Setup { ..example_setup(), circumference_mm: 20, beam_width_mm: 1 }
  hits = any_hits()
  found = model.gather(hits, setup)
  section = totals_of(setup, hits).section
  expect section.sketch_spots() == model.sketch_spots(section.sketch, found)
  expect section.picture is some(grid)
    and section.picture_kinds() == model.picture_kinds(grid, found)
  expect section.hits_out_of_view == hits.count(hit => not -26_000 <= hit.offset_um < 26_000)
}
