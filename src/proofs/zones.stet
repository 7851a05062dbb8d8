part of zones

spec fn BeadWindow.has_phase(self, phase: u32) -> Bool { phase -% @first_phase < @phase_count }

spec fn BeadWindow.is_near(self, setup: Setup, bead: Bead?, surface_um: Int) -> Bool {
  every phase: u32 {
    if @has_phase(phase) {
      is_within_reach(setup, bead, depth_of(phase, setup.wall_mm.units) - surface_um)
    }
  }
}

pub spec fn ZoneMap.may_excuse(self, phase: u32) -> Bool {
  @root.has_phase(phase) or @cap.has_phase(phase)
}

pub spec fn ZoneMap.is_shape(self, phase: u32, offset_um: F32, path_um: F32) -> Bool {
  opaque
  path_um > 0.0
    and (@root.has(phase, offset_um) or (@cap.has(phase, offset_um) and path_um > @first_leg_um))
}

pub spec fn ZoneMap.is_of(self, setup: Setup) -> Bool {
  every phase: u32 {
    if @may_excuse(phase) { is_by_a_bead(setup, depth_of(phase, setup.wall_mm.units)) }
  }
}

proof fn stays_near_surface(
  window: BeadWindow,
  phase: u32,
  surface_phase: u32,
  wall: Int,
  height: Int,
  tolerance: Int,
) {
  require surface_phase == 0 or surface_phase == inner_surface_phase
  require height >= 0, tolerance > 0, 2 * (height + tolerance) < wall
  require window.first_phase == (surface_phase - tolerance * (1 << 31) / wall).floor_mod(1 << 32)
  require window.phase_count == (height + 2 * tolerance) * (1 << 31) / wall

  claim if window.has_phase(phase) {
    (depth_of(phase, wall) - if surface_phase == 0 { 0 } else { wall }).abs() <= height + tolerance
  }

  if not window.has_phase(phase) { return }
  lead = tolerance * (1 << 31) / wall
  prove 0 <= lead < 1 << 30 and lead <= window.phase_count < 1 << 31
  past = Int(phase -% window.first_phase) - lead
  prove past.abs() * wall <= (height + tolerance) * (1 << 31)
}
