// Finds where a face of the weld is, between the depths that its outline gives.
import ./setup { Outline, OutlinePoint }

pub type Face = left | right

// A straight part of a face. From its top, it goes `down_um` deeper and `across_um` to the right.
type Segment { top_depth_um: Int, top_offset_um: Int, down_um: Int, across_um: Int }

// The depth has to be in the wall, and below the outer surface.
fn Face.segment_at(self, outline: Outline, depth_um: F64) -> Segment {
  next = outline.partition_point(it => F64(it.depth_mm.units) < depth_um)
  (above, below) = (outline[next - 1], outline[next])
  Segment {
    top_depth_um: above.depth_mm.units,
    top_offset_um: @offset_um(above),
    down_um: below.depth_mm.units - above.depth_mm.units,
    across_um: @offset_um(below) - @offset_um(above),
  }
}

fn Face.offset_um(self, point: OutlinePoint) -> Int {
  if self is :left { point.left_mm.units } else { point.right_mm.units }
}

// Rounds to the nearest micrometer, as the check points do.
pub fn Face.nearest_offset_um(self, outline: Outline, depth_um: F64) -> Int {
  it = @segment_at(outline, depth_um)
  share = (depth_um - F64(it.top_depth_um)) / F64(it.down_um)
  offset_um = F64(it.top_offset_um) + share * F64(it.across_um)
  offset_um.round().to_int() else panic("it's between two of the outline's offsets")
}

// Rounds toward the outline's point above, as the sketch does. A micrometer can decide whether one
// of its characters is weld, so the two roundings can't stand in for each other.
pub fn Face.truncated_offset_um(self, outline: Outline, depth_um: Int) -> Int {
  it = @segment_at(outline, F64(depth_um))
  it.top_offset_um + it.across_um * (depth_um - it.top_depth_um) / it.down_um
}
