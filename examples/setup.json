{
  "wall_mm": 20,
  "circumference_mm": 1000,
  "outline": [
    {"depth_mm": 0, "left_mm": -12, "right_mm": 12},
    {"depth_mm": 18, "left_mm": -1.5, "right_mm": 1.5},
    {"depth_mm": 20, "left_mm": -1.5, "right_mm": 1.5}
  ],
  "cap": {"left_mm": -13, "right_mm": 13, "height_mm": 2},
  "root": {"left_mm": -4, "right_mm": 4, "height_mm": 1.5},
  "beam_angle_deg": 60,
  "beam_width_mm": 4,
  "velocity_m_s": 3240,
  "wedge_delay_us": 5,
  "reference_curve": [
    {"path_mm": 10, "amplitude": 16000},
    {"path_mm": 40, "amplitude": 8000},
    {"path_mm": 80, "amplitude": 4000},
    {"path_mm": 120, "amplitude": 2500}
  ],
  "reporting_level_percent": 50,
  "min_contact_percent": 60
}
