import sim
import ./fixtures { any_between, spread_setup }
import ./setup { Mm, Setup, SpreadAngle }

// Each coordinate takes one of at most `steps` + 1 values, so that with few steps, many are tied.
fn any_ray(steps: Int) -> Ray {
  Ray {
    around_um: u32(19_000 * Sim.below(steps + 1) / steps),
    entry_um: i32(-30_000 + 12_000 * Sim.below(steps + 1) / steps),
    path_um: F32(35_000 + 8000 * Sim.below(steps + 1) / steps),
    strength: F32(any_between(1, 120)),
  }
}

fn any_cone() -> Cone {
  degrees: SpreadAngle = F64(any_between(1, 100)) / 10.0
  setup = Setup {
    ..spread_setup(degrees),
    circumference_mm: 20,
    beam_angle_deg: F64(any_between(1, 89)),
    beam_width_mm: Mm.units(sim.one_of([1000, 2000, 4000, 50_000])),
    tolerance_mm: Mm.units(sim.one_of([100, 1000, 2000])),
  }

  Cone(setup, degrees)
}

test "a sample is found exactly if trying each one finds one" (_run: u8) {
  (cone, steps) = (any_cone(), sim.one_of([1, 4, 1000]))
  samples = List.filled_by(any_between(0, 300), i => {
    BeadSample { shot: u32(i), sample: 0, ray: any_ray(steps) }
  })

  index = BeadIndex(cone, samples)
  for _ in 0..20 {
    echo = any_ray(steps)
    explaining = samples.filter(it => cone.explains(it.ray, echo))
    expect if index.find(echo) is some(found) { explaining.has(found) } else { explaining == [] }
  }
}

test "the one strong sample is found among many at the same place" {
  ray = Ray { around_um: 0, entry_um: -30_000, path_um: 41_000.0, strength: 30.0 }
  var samples = List.filled_by(1000, i => BeadSample { shot: u32(i), sample: 7, ray })
  strong = each(0, 500, 999)
  samples[strong].ray.strength = 31.0
  expect BeadIndex(Cone(spread_setup(), 3.0), samples).find(ray) == samples[strong]
}

// A search is only quick if bounds rule out all that the rule does, once they're small enough. Any
// condition that they left out would send it to every sample of a probe that's at rest.
test "the bounds of samples at one place admit just the echoes that they explain" (_run: u8) {
  (cone, steps) = (any_cone(), sim.one_of([1, 4, 1000]))
  for _ in 0..50 {
    (place, echo) = (any_ray(steps), any_ray(steps))
    samples = List.filled_by(any_between(1, 3), i => {
      BeadSample {
        shot: u32(i),
        sample: 0,
        ray: Ray { ..place, strength: any_ray(steps).strength },
      }
    })

    expect Bounds(cone, samples).may_explain(cone, echo)
      == samples.any(it => cone.explains(it.ray, echo))
  }
}
