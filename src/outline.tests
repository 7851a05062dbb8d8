import ./fixtures { example_setup }

// The example's faces close in by 7 µm for each 12 of depth.
test "the two roundings can differ by a micrometer" {
  (face, sign) = each((Face.left, -1), (Face.right, 1))
  expect face.nearest_offset_um(example_setup().outline, 1.0) == sign * 11_999
  expect face.truncated_offset_um(example_setup().outline, 1) == sign * 12_000
}

test "both are exact at the outline's own points" {
  depth_um = each(18_000, 20_000)
  expect Face.left.nearest_offset_um(example_setup().outline, F64(depth_um)) == -1500
  expect Face.left.truncated_offset_um(example_setup().outline, depth_um) == -1500
}
