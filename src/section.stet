// The cross-section of the weld, with the hits from all around the pipe laid over each other.
import ./findings { Cluster }
import ./locate { Hits }
import ./setup { Setup }
import ./zones { Kind }

// The part of the pipe that's drawn: the weld, with some parent metal on each side.
pub data View { left_um: Int, right_um: Int, wall_um: Int }

pub fn View.new(setup: Setup) -> View {
  var left_um = 0, right_um = 0
  for point in setup.outline {
    (left_um, right_um) = (min(left_um, point.left_mm.units), max(right_um, point.right_mm.units))
  }

  for bead in [setup.cap, setup.root].filter_map(it => it) {
    (left_um, right_um) = (min(left_um, bead.left_mm.units), max(right_um, bead.right_mm.units))
  }

  wall_um = setup.wall_mm.units
  margin_um = max(setup.heat_affected_mm.units, setup.tolerance_mm.units) + wall_um / 2
  View {
    left_um: (left_um - margin_um).floor_div(1000) * 1000,
    right_um: (right_um + margin_um).ceil_div(1000) * 1000,
    wall_um,
  }
}

pub fn View.width_um(self) -> Int { @right_um - @left_um }

pub inline fn View.shows(self, offset_um: Int) -> Bool { @left_um <= offset_um < @right_um }

pub type CellCount = Int where 1 <= it <= 1000

// Divides a view into cells, which are numbered in rows from the outer surface down.
pub type Layout {
  pub readonly view: View,
  pub readonly columns: CellCount,
  pub readonly rows: CellCount,
  columns_per_um: Int,
  rows_per_um: Int,
}

// A layout's ratios have this many bits of fraction, and are rounded up. No view is 2^25 µm wide,
// so multiplying by one gives exactly what dividing would.
const ratio_bits = 50

pub fn Layout.new(view: View, columns: CellCount, rows: CellCount) -> Layout {
  Layout {
    view,
    columns,
    rows,
    columns_per_um: (columns << ratio_bits).ceil_div(view.width_um()),
    // The inner surface itself belongs to the last row.
    rows_per_um: (rows << ratio_bits).ceil_div(view.wall_um + 1),
  }
}

fn Layout.cell_count(self) -> Size { @columns * @rows }

inline fn Layout.cell_at(self, depth_um: Int, offset_um: Int) -> Int {
  row = (depth_um * @rows_per_um) >> ratio_bits
  column = ((offset_um - @view.left_um) * @columns_per_um) >> ratio_bits
  row * @columns + column
}

// A likely flaw is drawn over any other echo, however strong that is. An empty cell ranks 0.
table kind_rank(kind: Kind) -> u8 {
  :flaw  => 3
  :shape => 2
  :probe => 1
}

fn kind_of_rank(rank: u8) -> Kind? { Kind.all.first_where(kind => kind_rank(kind) == rank) }

// What the sketch shows in a cell. A flaw's is the finding that has the strongest hit there, or the
// first such finding, counting from 0.
pub type Spot = flaw(finding: Size) | shape | probe

// A cluster that had a cell's strongest likely flaw, or one as strong, when that was added.
data Contender { cell: Size, strength: F32, cluster: Size }

// The sketch and the picture each have a grid of cells.
pub type Section {
  pub readonly sketch: Layout,
  sketch_ranks: List<u8>,
  // Each cell's latest contender, and any that it tied with. A tie can't be settled until the
  // findings are numbered.
  leaders: List<Contender>,
  tied: List<Contender> = [],
  // This is none if no picture is wanted.
  pub readonly picture: Layout?,
  picture_ranks: List<u8>,
  hits_out_of_view: Size = 0,
}

// The layouts have to be of the same view.
pub fn Section.new(sketch: Layout, picture: Layout?) -> Section {
  Section {
    sketch,
    sketch_ranks: List.filled(sketch.cell_count(), 0),
    leaders: List.filled_by(sketch.cell_count(), cell => Contender {
      cell,
      strength: 0.0,
      cluster: 0,
    }),
    picture,
    picture_ranks: List.filled(picture?.cell_count() else 0, 0),
  }
}

// Adds the run that begins at hit number `first`, and is in cluster number `cluster`.
pub inline fn Section.add(edit self, hits: Hits, first: Size, run: Cluster, cluster: Size) {
  // A shot's offsets only go one way, so the hits that are in view are together.
  view = @sketch.view
  var from = first, to = first + run.hit_count
  if run.offset.to < view.left_um or run.offset.from >= view.right_um { to = from }
  while from < to and not view.shows(hits.offsets_um[from]) { from += 1 }
  while from < to and not view.shows(hits.offsets_um[to - 1]) { to -= 1 }
  @hits_out_of_view += run.hit_count - (to - from)

  rank = kind_rank(run.kind())
  for i in from..to {
    cell = @sketch.cell_at(hits.depths_um[i], hits.offsets_um[i])
    @sketch_ranks[cell] = max(@sketch_ranks[cell], rank)
    if run.kind() is :flaw and hits.strengths[i] >= @leaders[cell].strength {
      @contend(Contender { cell, strength: hits.strengths[i], cluster })
    }
  }

  picture = @picture else return
  for i in from..to {
    edit cell = @picture_ranks[picture.cell_at(hits.depths_um[i], hits.offsets_um[i])]
    cell = max(cell, rank)
  }
}

fn Section.contend(edit self, contender: Contender) {
  edit leader = @leaders[contender.cell]
  if contender.strength < leader.strength { return }

  if contender.strength == leader.strength and contender.cluster != leader.cluster {
    @tied.push(leader)
  }

  leader = contender
}

// The other section's clusters are numbered from `first_cluster` on.
pub fn Section.append(edit self, other: Section, first_cluster: Size) {
  raise_ranks(edit @sketch_ranks, other.sketch_ranks)
  raise_ranks(edit @picture_ranks, other.picture_ranks)
  for it in other.tied {
    @contend(Contender { ..it, cluster: first_cluster + it.cluster })
  }

  for it in other.leaders {
    if it.strength > 0.0 {
      @contend(Contender { ..it, cluster: first_cluster + it.cluster })
    }
  }

  @hits_out_of_view += other.hits_out_of_view
}

fn raise_ranks(edit ranks: [u8], others: [u8]) {
  require ranks.size == others.size

  for i, edit rank in ranks { rank = max(rank, others[i]) }
}

// Cluster number i becomes number `places[i]`.
pub fn Section.renumber(edit self, places: [Size]) {
  @tied.retain(it => it.strength == @leaders[it.cell].strength)
  for edit contender in @tied { contender.cluster = places[contender.cluster] }
  for edit leader in @leaders {
    if leader.strength > 0.0 { leader.cluster = places[leader.cluster] }
  }
}

// Returns what's in each of the sketch's cells, once the clusters are numbered as their findings.
pub fn Section.sketch_spots(self) -> List<Spot?> {
  var firsts = @leaders.map(leader => leader.cluster)
  for it in @tied {
    if it.strength == @leaders[it.cell].strength {
      firsts[it.cell] = min(firsts[it.cell], it.cluster)
    }
  }

  List.filled_by(firsts.size, cell => kind_of_rank(@sketch_ranks[cell]).map(kind => match kind {
    :flaw => Spot.flaw(firsts[cell])
    :shape => Spot.shape
    :probe => Spot.probe
  }))
}

pub fn Section.picture_kinds(self) -> List<Kind?> { @picture_ranks.map(rank => kind_of_rank(rank)) }

// This is empty if every hit is in view.
pub fn Section.note(self) -> Text {
  if @hits_out_of_view == 0 { return "" }
  "Too far from the weld to draw: {@hits_out_of_view.with_noun("sample", "samples")}."
}
