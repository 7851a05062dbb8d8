// The cross-section of the weld, with the hits from all around the pipe laid over each other.
import masks
import cpu/simd
import ./beam { lanes }
import ./findings { Cluster }
import ./locate { Hits }
import ./setup { Setup }
import ./zones { Kind, KindCode }

// The part of the pipe that's drawn: the weld, with some parent metal on each side.
pub data View { left_um: Int, right_um: Int, wall_um: Int }

pub fn View.new(setup: Setup) -> View {
  var left_um = 0, right_um = 0
  for point in setup.outline {
    (left_um, right_um) = (min(left_um, point.left_mm.units), max(right_um, point.right_mm.units))
  }

  for bead in [setup.cap, setup.root].filter_map(it => it) {
    (left_um, right_um) = (min(left_um, bead.left_mm.units), max(right_um, bead.right_mm.units))
  }

  wall_um = setup.wall_mm.units
  margin_um = max(setup.heat_affected_mm.units, setup.tolerance_mm.units) + wall_um / 2
  View {
    left_um: (left_um - margin_um).floor_div(1000) * 1000,
    right_um: (right_um + margin_um).ceil_div(1000) * 1000,
    wall_um,
  }
}

pub fn View.width_um(self) -> Int { @right_um - @left_um }

pub inline fn View.shows(self, offset_um: Int) -> Bool { @left_um <= offset_um < @right_um }

pub type CellCount = Int where 1 <= it <= 1000

// Divides a view into cells, which are numbered in rows from the outer surface down.
pub type Layout {
  pub readonly view: View,
  pub readonly columns: CellCount,
  pub readonly rows: CellCount,
  columns_per_um: u64,
  rows_per_um: u64,
}

// A layout's ratios have this many bits of fraction, and are rounded up. No view is 2^25 µm wide,
// so multiplying by one gives exactly what dividing would.
const ratio_bits = 50

pub fn Layout.new(view: View, columns: CellCount, rows: CellCount) -> Layout {
  Layout {
    view,
    columns,
    rows,
    columns_per_um: u64((columns << ratio_bits).ceil_div(view.width_um())),
    // The inner surface itself belongs to the last row.
    rows_per_um: u64((rows << ratio_bits).ceil_div(view.wall_um + 1)),
  }
}

fn Layout.cell_count(self) -> Size { @columns * @rows }

// The place has to be in view, and then nothing here wraps.
inline fn Layout.cell_at(self, depth_um: u32, from_left_um: u32) -> u32 {
  row = u32((u64(depth_um) *% @rows_per_um) >> ratio_bits)
  column = u32((u64(from_left_um) *% @columns_per_um) >> ratio_bits)
  row * u32(@columns) + column
}

// A kind is drawn over those that follow it in Kind.all, however strong they are. So a cell keeps
// the least of its hits' codes, or this if it has none.
const no_kind = KindCode(Kind.all.size)

fn kind_in_cell(code: KindCode) -> Kind? { Kind.all.get(code) }

// What the sketch shows in a cell. Only a flaw has a `finding`, which is the one that has the
// strongest hit there, or the first such finding, counting from 0.
pub data Spot { kind: Kind, finding: Size? }

// A cluster that had a cell's strongest flaw, until another drew level.
data Tie { cell: Size, strength: F32, cluster: Size }

// The sketch and the picture each have a grid of cells.
pub type Section {
  pub readonly sketch: Layout,
  sketch_codes: List<KindCode>,
  // The strength of each cell's strongest flaw, or 0, and the latest cluster to reach it.
  strongest: List<F32>,
  leaders: List<Size>,
  // These can't be settled until the findings are numbered.
  ties: List<Tie> = [],
  // This is none if no picture is wanted.
  pub readonly picture: Layout?,
  picture_codes: List<u8>,
  hits_out_of_view: Size = 0,
}

// The layouts have to be of the same view.
pub fn Section.new(sketch: Layout, picture: Layout?) -> Section {
  Section {
    sketch,
    sketch_codes: List.filled(sketch.cell_count(), no_kind),
    strongest: List.filled(sketch.cell_count(), F32(0)),
    leaders: List.filled(sketch.cell_count(), 0),
    picture,
    picture_codes: List.filled(picture?.cell_count() else 0, u8(no_kind)),
  }
}

// Adds the run that begins at hit number `first`, and is in cluster number `cluster`.
pub inline fn Section.add(edit self, hits: Hits, first: Size, run: Cluster, cluster: Size) {
  simd.enable_gathers()

  view = @sketch.view
  @hits_out_of_view += run.hit_count
  if run.offset.to < view.left_um or run.offset.from >= view.right_um { return }

  (left_um, width_um) = (i32(view.left_um), u32(view.width_um()))
  kind = run.kind().code()
  is_flaw = run.kind() is :flaw
  end = first + run.hit_count
  for at in first..end by lanes {
    depths = hits.depths_um[at..at + lanes]
    offsets = hits.offsets_um[at..at + lanes]
    strengths = hits.strengths[at..at + lanes]

    // A lane that isn't shown is moved to the first cell, so that it can still be looked up.
    size = i32(min(end - at, lanes))
    var shown = [u32(0); lanes], depths_um = [u32(0); lanes], across_um = [u32(0); lanes]
    for k in 0..lanes {
      from_left_um = u32.wrap(offsets[k] -% left_um)
      is_shown = (i32(k) < size) & (from_left_um < width_um)
      shown[k] = u32(is_shown)
      depths_um[k] = if is_shown { u32.wrap(depths[k]) } else { 0 }
      across_um[k] = if is_shown { from_left_um } else { 0 }
    }

    in_view = u64(masks.bitmask_x16(k => shown[k] != 0))
    if in_view == 0 { continue }
    @hits_out_of_view -= in_view.count_ones()

    var cells = [u32(0); lanes]
    for k in 0..lanes { cells[k] = @sketch.cell_at(depths_um[k], across_um[k]) }

    // Most hits change nothing, so only the rest are taken one at a time.
    var contenders = in_view
      & if is_flaw { @as_strong(cells, strengths) } else { @drawn_over(cells, kind) }
    while contenders != 0 {
      k = masks.first_set_bit(contenders)
      contenders = masks.clear_first_set_bit(contenders)
      @sketch_codes[cells[k]] = kind
      if is_flaw { @contend(cells[k], strengths[k], cluster) }
    }

    picture = @picture else continue
    for k in 0..lanes { cells[k] = picture.cell_at(depths_um[k], across_um[k]) }
    var left = in_view
    while left != 0 {
      edit cell = @picture_codes[cells[masks.first_set_bit(left)]]
      left = masks.clear_first_set_bit(left)
      cell = min(cell, u8(kind))
    }
  }
}

// Returns the lanes that are at least as strong as any flaw in their cells.
inline fn Section.as_strong(self, cells: [u32; lanes], strengths: [F32]) -> u64 {
  var strongest = [F32(0); lanes]
  for k in 0..lanes { strongest[k] = @strongest[Int(cells[k])] }
  u64(masks.bitmask_x16(k => strengths[k] >= strongest[k]))
}

// Returns the lanes whose cells have nothing yet, or a kind that follows this one.
inline fn Section.drawn_over(self, cells: [u32; lanes], kind: KindCode) -> u64 {
  var codes = [KindCode(0); lanes]
  for k in 0..lanes { codes[k] = @sketch_codes[Int(cells[k])] }
  u64(masks.bitmask_x16(k => kind < codes[k]))
}

inline fn Section.contend(edit self, cell: Size, strength: F32, cluster: Size) {
  if strength < @strongest[cell] { return }

  if strength == @strongest[cell] and cluster != @leaders[cell] {
    @ties.push(Tie { cell, strength, cluster: @leaders[cell] })
  }

  (@strongest[cell], @leaders[cell]) = (strength, cluster)
}

inline fn Section.has_flaw(self, cell: Size) -> Bool { @sketch_codes[cell] == Kind.flaw.code() }

// The other section's clusters are numbered from `first_cluster` on.
pub fn Section.append(edit self, other: Section, first_cluster: Size) {
  for tie in other.ties {
    @contend(tie.cell, tie.strength, first_cluster + tie.cluster)
  }

  for cell, code in other.sketch_codes {
    @sketch_codes[cell] = min(@sketch_codes[cell], code)
    if other.has_flaw(cell) {
      @contend(cell, other.strongest[cell], first_cluster + other.leaders[cell])
    }
  }

  overlay(edit @picture_codes, other.picture_codes)
  @hits_out_of_view += other.hits_out_of_view
}

fn overlay(edit codes: [u8], others: [u8]) {
  require codes.size == others.size

  for i, edit code in codes { code = min(code, others[i]) }
}

// Cluster number i becomes number `places[i]`.
pub fn Section.renumber(edit self, places: [Size]) {
  @ties.retain(tie => tie.strength == @strongest[tie.cell])
  for edit tie in @ties { tie.cluster = places[tie.cluster] }
  for cell in 0..@leaders.size {
    if @has_flaw(cell) { @leaders[cell] = places[@leaders[cell]] }
  }
}

// Returns what's in each of the sketch's cells, once the clusters are numbered as their findings.
pub fn Section.sketch_spots(self) -> List<Spot?> {
  var firsts = copy @leaders
  for tie in @ties {
    if tie.strength == @strongest[tie.cell] {
      firsts[tie.cell] = min(firsts[tie.cell], tie.cluster)
    }
  }

  List.filled_by(firsts.size, cell => {
    kind = try kind_in_cell(@sketch_codes[cell])
    Spot { kind, finding: if kind is :flaw { firsts[cell] } else { none } }
  })
}

pub fn Section.picture_kinds(self) -> List<Kind?> { @picture_codes.map(code => kind_in_cell(code)) }

// This is empty if every hit is in view.
pub fn Section.note(self) -> Text {
  if @hits_out_of_view == 0 { return "" }
  "Too far from the weld to draw: {@hits_out_of_view.with_noun("sample", "samples")}."
}
