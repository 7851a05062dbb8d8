part of beam

// A shot's offsets only go one way, in spite of rounding.
pub proof fn never_turns_back(sound: Beam, earlier: u16, later: u16, from_um: i32, to_um: i32) {
  require sound.is_offset_of(earlier, from_um), sound.is_offset_of(later, to_um)

  claim if earlier <= later {
    if sound.heads_right() { from_um <= to_um } else { from_um >= to_um }
  }

  if earlier > later { return }
  (near, far) = (sound.path_um(earlier), sound.path_um(later))
  prove 0.0 <= near <= far <= 1e14
  if sound.heads_right() {
    prove near * sound.offset_per_path <= far * sound.offset_per_path
    prove -1e15 <= sound.offset_um(near) <= sound.offset_um(far) <= 1e15
    rounding_keeps_order(sound.offset_um(near), sound.offset_um(far), from_um, to_um)
  } else {
    prove near * sound.offset_per_path >= far * sound.offset_per_path
    prove -1e15 <= sound.offset_um(far) <= sound.offset_um(near) <= 1e15
    rounding_keeps_order(sound.offset_um(far), sound.offset_um(near), to_um, from_um)
  }
}

proof fn rounding_keeps_order(a: F32, b: F32, whole_a: i32, whole_b: i32) {
  require -1e15 <= a <= b <= 1e15, rounds_to(a, whole_a), rounds_to(b, whole_b)

  claim whole_a <= whole_b

  prove a.round() <= b.round()
}
