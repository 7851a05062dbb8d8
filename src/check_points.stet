// The points that the sound has to reach before a stretch is clear. The wall is cut into equal
// layers, and each of the weld's faces has a point in the middle of each. The root has one more.
import ./outline { Face }
import ./setup { Setup }

const max_layers = 16

// The root has no face.
pub data CheckPoint { face: Face?, depth_um: Int, offset_um: Int }

// It's on the inner surface, and midway between the faces there, to the nearest micrometer.
pub spec fn CheckPoint.is_at_root(self, setup: Setup) -> Bool {
  bottom = setup.outline[setup.outline.size - 1]
  @depth_um == setup.wall_mm.units
    and (2 * @offset_um - bottom.left_mm.units - bottom.right_mm.units).abs() <= 1
}

fn layer_count(setup: Setup) -> Size {
  // They're the fewest that are no thicker than the beam, unless that would be more than 16.
  claim 1 <= result <= 16 and (result - 1) * setup.beam_width_mm.units < setup.wall_mm.units
  claim result == 16 or result * setup.beam_width_mm.units >= setup.wall_mm.units

  min(setup.wall_mm.units.ceil_div(setup.beam_width_mm.units), max_layers)
}

pub fn count(setup: Setup) -> Size { 2 * layer_count(setup) + 1 }

// The left face's come first, each face's go ever deeper, and the root is last. A point's number is
// its position here.
pub fn all(setup: Setup) -> List<CheckPoint> {
  claim result.size == count(setup) and result[result.size - 1].is_at_root(setup)

  layers = layer_count(setup)
  on_faces = List.filled_by(2 * layers, number => {
    face: Face = if number < layers { :left } else { :right }
    scaled_depth = (2 * (number % layers) + 1) * setup.wall_mm.units
    CheckPoint {
      face,
      depth_um: scaled_depth / (2 * layers),
      // This takes the exact depth, since a face may be almost flat.
      offset_um: face.nearest_offset_um(setup.outline, F64(scaled_depth) / F64(2 * layers)),
    }
  })

  on_faces + [root(setup)]
}

fn root(setup: Setup) -> CheckPoint {
  bottom = setup.outline[setup.outline.size - 1]
  CheckPoint {
    face: none,
    depth_um: setup.wall_mm.units,
    offset_um: (bottom.left_mm.units + bottom.right_mm.units) / 2,
  }
}
