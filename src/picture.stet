// Draws the results as an SVG image: the cross-section to scale, and below it the pipe unrolled.
import markup
import ./coverage { Status }
import ./inspection { Results }
import ./report
import ./section { Layout, View }
import ./setup { Bead, Setup }
import ./zones { Kind }

// The layout, in pixels.
const margin = 60.0
const top = 70.0
const plot_width = 840.0
const max_plot_height = 460.0
const cell_size = 3.0
const band_height = 26.0

table kind_color(kind: Kind) -> Str {
  :flaw   => "#d7191c"
  :shape  => "#2c7bb6"
  :spread => "#56b4e9"
  :probe  => "#7b3294"
}

table status_color(status: Status) -> Str {
  :clear                    => "#a6d96a"
  :suspect                  => "#d7191c"
  :suspect_and_poor_contact => "#7f0000"
  :poor_contact             => "#fdae61"
  :not_examined             => "#555555"
}

table gravity(status: Status) -> Int {
  :clear                    => 0
  :not_examined             => 1
  :poor_contact             => 2
  :suspect                  => 3
  :suspect_and_poor_contact => 4
}

// Converts micrometers in the cross-section to pixels.
data Frame { view: View, left: F64, surface: F64, bottom: F64, scale: F64 }

fn Frame.new(setup: Setup) -> Frame {
  view = View(setup)
  cap_um = setup.cap?.height_mm.units else 0
  root_um = setup.root?.height_mm.units else 0
  height_um = cap_um + view.wall_um + root_um
  scale = min(plot_width / F64(view.width_um()), max_plot_height / F64(height_um))
  Frame {
    view,
    left: margin + (plot_width - F64(view.width_um()) * scale) / 2.0,
    surface: top + F64(cap_um) * scale,
    bottom: top + F64(height_um) * scale,
    scale,
  }
}

fn Frame.x(self, offset_um: Int) -> F64 { @left + F64(offset_um - @view.left_um) * @scale }
fn Frame.y(self, depth_um: Int) -> F64 { @surface + F64(depth_um) * @scale }
fn Frame.width(self) -> F64 { F64(@view.width_um()) * @scale }
fn Frame.height(self) -> F64 { F64(@view.wall_um) * @scale }

pub fn layout(setup: Setup) -> Layout {
  frame = Frame(setup)
  columns = (frame.width() / cell_size).ceil().to_int_clamped(1, 1000)
  rows = (frame.height() / cell_size).ceil().to_int_clamped(1, 1000)
  Layout(frame.view, columns, rows)
}

// The results have to have been gathered with this module's layout.
pub fn svg(setup: Setup, results: Results) -> Text {
  frame = Frame(setup)
  bottom = frame.bottom
  kinds = Kind.all.filter(kind => kind is not :spread or setup.spread_deg() is not none)
  parts = [
    label(margin, 32.0, report.verdict(results), "start"),
    joint(setup, frame),
    axes(frame, bottom + 20.0),
    echoes(results, frame),
    legend(kinds.map(kind => (kind.title, kind_color(kind))), bottom + 64.0),
    unrolled(setup, results, bottom + 120.0),
    legend(Status.all.map(status => (status.title, status_color(status))), bottom + 214.0),
  ]
  image: Html = """
    <svg xmlns="http://www.w3.org/2000/svg" width="{px(plot_width + 2.0 * margin)}" height="{px(bottom + 240.0)}" font-family="sans-serif" font-size="13">
    <rect width="100%" height="100%" fill="#ffffff"/>
    {parts}</svg>

    """
  image.xml()
}

fn joint(setup: Setup, frame: Frame) -> Html {
  left_face = setup.outline.map(it => (frame.x(it.left_mm.units), frame.y(it.depth_mm.units)))
  right_face = setup.outline.map(it => (frame.x(it.right_mm.units), frame.y(it.depth_mm.units)))
  Html.join([
    rectangle(frame.left, frame.surface, frame.width(), frame.height(), "#e4e7ea"),
    weld_metal(left_face + right_face.reversed()),
    bead(setup.cap, frame, frame.surface, -1.0),
    bead(setup.root, frame, frame.y(frame.view.wall_um), 1.0),
  ])
}

// `direction` is -1 for a bead that bulges up.
fn bead(maybe: Bead?, frame: Frame, surface: F64, direction: F64) -> Html {
  it = maybe else return ""
  left = frame.x(it.left_mm.units)
  width = frame.x(it.right_mm.units) - left
  height = direction * F64(it.height_mm.units) * frame.scale
  weld_metal(List.filled_by(21, i => {
    across = F64(i) / 20.0
    (left + across * width, surface + 4.0 * across * (1.0 - across) * height)
  }))
}

fn axes(frame: Frame, baseline: F64) -> Html {
  view = frame.view
  var parts = List<Html>()
  for mm in ticks(view.left_um / 1000, view.right_um / 1000, frame.width()) {
    parts.push(label(frame.x(1000 * mm), baseline, "{mm}", "middle"))
  }

  for mm in ticks(0, view.wall_um / 1000, frame.height()) {
    parts.push(label(frame.left - 8.0, frame.y(1000 * mm) + 4.0, "{mm}", "end"))
  }

  caption = "Offset from the centerline, and depth (mm)"
  parts.push(label(margin + plot_width / 2.0, baseline + 20.0, caption, "middle"))
  Html.join(parts)
}

// Returns round numbers from `low` to `high`, at least 45 pixels apart.
fn ticks(low: Int, high: Int, pixels: F64) -> List<Int> {
  var step = 1, turn = 0
  while F64(step) * pixels < 45.0 * F64(high - low) {
    step = if turn % 3 == 1 { step / 2 * 5 } else { step * 2 }
    turn += 1
  }

  first = low.ceil_div(step)
  List.filled_by(high.floor_div(step) - first + 1, i => (first + i) * step)
}

fn echoes(results: Results, frame: Frame) -> Html {
  grid = results.section.picture else panic("a picture was planned")
  (columns, rows) = (grid.columns, grid.rows)
  kinds = results.section.picture_kinds()
  (width, height) = (frame.width() / F64(columns), frame.height() / F64(rows))

  var parts = List<Html>()
  for row in 0..rows {
    // Joining each row's cells as it goes takes less memory than keeping them all apart.
    var cells = List<Html>()
    for column in 0..columns {
      kind = kinds[row * columns + column] else continue
      (x, y) = (frame.left + F64(column) * width, frame.surface + F64(row) * height)
      cells.push(rectangle(x, y, width, height, kind_color(kind)))
    }

    parts.push(Html.join(cells))
  }

  // A flaw's number is left out where it would be printed over another's.
  var taken = List<(F64, F64)>()
  for i, finding in results.findings {
    if finding.kind() is not :flaw or not frame.view.shows(finding.peak.offset_um) { continue }
    (x, y) = (frame.x(finding.peak.offset_um), frame.y(finding.depth.from) - 6.0)
    if taken.any(it => (it.0 - x).abs() < 24.0 and (it.1 - y).abs() < 14.0) { continue }
    taken.push((x, y))
    parts.push(label(x, y, "{i + 1}", "middle"))
  }

  parts.push(label(margin, 52.0, results.section.note(), "start"))
  Html.join(parts)
}

// A warning is drawn at least 2 pixels wide, so that it can only vanish under a graver one.
fn unrolled(setup: Setup, results: Results, y: F64) -> Html {
  scale = plot_width / F64(setup.circumference_mm)
  var parts: List<Html> = [label(margin, y - 10.0, "Around the pipe (mm)", "start")]
  for stretch in results.stretches.sorted_by(it => gravity(it.status)) {
    x = margin + F64(stretch.from_mm) * scale
    width = max(F64(stretch.to_mm - stretch.from_mm) * scale, 2.0)
    parts.push(rectangle(x, y, width, band_height, status_color(stretch.status)))
  }

  for mm in ticks(0, setup.circumference_mm, plot_width) {
    parts.push(label(margin + F64(mm) * scale, y + band_height + 18.0, "{mm}", "middle"))
  }

  Html.join(parts)
}

// Each entry is a title and a color.
fn legend(entries: [(Str, Str)], y: F64) -> Html {
  var parts = List<Html>(), x = margin
  for (title, color) in entries {
    parts.push(rectangle(x, y - 11.0, 12.0, 12.0, color))
    parts.push(label(x + 18.0, y, title, "start"))
    x += 48.0 + 8.0 * F64(title.size)
  }

  Html.join(parts)
}

fn rectangle(x: F64, y: F64, width: F64, height: F64, color: Str) -> Html {
  """
    <rect x="{px(x)}" y="{px(y)}" width="{px(width)}" height="{px(height)}" fill="{color}"/>

    """
}

fn weld_metal(corners: [(F64, F64)]) -> Html {
  points = corners.map(((x, y)) => "{px(x)},{px(y)}").join(" ")
  """
    <polygon points="{points}" fill="#f5e6c4" stroke="#8a7a55"/>

    """
}

fn label(x: F64, y: F64, words: Str, anchor: Str) -> Html {
  """
    <text x="{px(x)}" y="{px(y)}" text-anchor="{anchor}">{words}</text>

    """
}

fn px(value: F64) -> Text { value.to_fixed(1) }
