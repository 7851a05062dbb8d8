import sim
import ./fixtures { amplitude_bytes, any_between, example_setup, example_shot, full_plan }
import ./model
import ./passes { FirstPass, PortionBuilder }
import ./plain
import ./scan { Shot }
import ./setup { Mm, OutlinePoint }

// A lopsided weld in a thin pipe that's 6 mm around.
fn any_small_job(one_side_is_enough: Bool) -> Setup {
  Setup {
    ..example_setup(),
    wall_mm: 8,
    circumference_mm: 6,
    outline: [
      OutlinePoint { depth_mm: 0, left_mm: -6, right_mm: 3 },
      OutlinePoint { depth_mm: 8, left_mm: -1, right_mm: 1 },
    ],
    cap: none,
    root: none,
    beam_angle_deg: sim.one_of([45.0, 60.0]),
    beam_width_mm: Mm.units(1000 * sim.one_of([2, 3, 4, 8])),
    one_side_is_enough,
  }
}

// A shot, and which check points the plain version says that it surely has a sample near, or may.
data JudgedShot { shot: Shot, amplitudes: List<u16>, surely: List<Bool>, maybe: List<Bool> }

// Draws laps of the pipe that sweep the weld from each side, but for some laps and shots that are
// left out, are silent or have poor contact. Every strip begins and ends at a half millimeter.
fn any_sweep(setup: Setup) -> List<JudgedShot> {
  width_um = setup.beam_width_mm.units
  odds = sim.one_of([2, 8, 40])
  var shots = List<JudgedShot>()
  for facing in Facing.all {
    for standoff_um in 2000..28_000 by width_um {
      if Sim.below(odds) == 0 { continue }

      probe_um = -standoff_um * facing.sign
      aim = Shot { ..example_shot(), facing, probe_um, interval_ps: 600_000, sample_count: 34 }
      (surely, maybe) = (plain.near_points(setup, aim, -0.01), plain.near_points(setup, aim, 0.01))
      start_um = 500 * Sim.below(12)
      for traveled_um in 0..6000 by width_um {
        if Sim.below(odds) == 0 { continue }

        around_um = (start_um + traveled_um) % 6000
        contact_percent = if Sim.below(10 * odds) == 0 { 59 } else { 60 }
        shot = Shot { ..aim, around_um, contact_percent }
        shots.push(JudgedShot { shot, amplitudes: any_faint_amplitudes(odds), surely, maybe })
      }
    }
  }

  shots
}

// At most one of them isn't 0, and that may be in either of its bytes.
fn any_faint_amplitudes(odds: Int) -> List<u16> {
  var amplitudes = List.filled(34, u16(0))
  if Sim.below(odds) < odds - 1 { amplitudes[any_between(0, 33)] = sim.one_of([u16(1), 256]) }
  amplitudes
}

fn inspect(setup: Setup, shots: [JudgedShot]) -> Results {
  job = Job(setup, full_plan(setup))
  var builder = PortionBuilder(job), first = FirstPass(job)
  for it in shots { builder.add(job, it.shot, amplitude_bytes(it.amplitudes)) }

  first.add(builder.finish())
  passes.results_after(job, first)
}

fn JudgedShot.passes_over(self, setup: Setup, around_um: Int) -> Bool {
  apart_um = (around_um - @shot.around_um).abs()
  2 * min(apart_um, 6000 - apart_um) < setup.beam_width_mm.units
}

fn JudgedShot.reaches(self, setup: Setup, point: Size, is_strict: Bool) -> Bool {
  @shot.contact_percent >= 60
    and @amplitudes.any(it => it > 0)
    and if is_strict { @surely[point] and model.sees_weld(setup, @shot) } else { @maybe[point] }
}

fn is_swept(setup: Setup, shots: [JudgedShot], around_um: Int, is_strict: Bool) -> Bool {
  here = shots.filter(it => it.passes_over(setup, around_um))
  every point in 0..plain.check_points(setup).size {
    reaching = here.filter(it => it.reaches(setup, point, is_strict))
    from_left = reaching.any(it => it.shot.probe_um < 0)
    from_right = reaching.any(it => it.shot.probe_um > 0)
    if setup.one_side_is_enough { from_left or from_right } else { from_left and from_right }
  }
}

test "a quiet millimeter is clear exactly if all of it was swept" (one_side_is_enough: Bool) {
  setup = any_small_job(one_side_is_enough)
  shots = any_sweep(setup)
  poor = shots.filter(it => it.shot.contact_percent < 60)
  for stretch in inspect(setup, shots).stretches {
    for mm in stretch.from_mm..stretch.to_mm {
      halves = [1000 * mm + 250, 1000 * mm + 750]
      if halves.any(um => poor.any(it => it.passes_over(setup, um))) {
        expect stretch.status is :poor_contact
      } else if stretch.status is :clear {
        expect halves.all(um => is_swept(setup, shots, um, is_strict: false))
      } else {
        expect stretch.status is :not_examined
        expect not halves.all(um => is_swept(setup, shots, um, is_strict: true))
      }
    }
  }
}
