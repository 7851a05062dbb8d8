// The bead samples of a whole scan, and the likely flaws that they explain as beam spread.
part rules/spread, proofs/beads

import parallel
import ./bead_index { BeadIndex, BeadSample }
import ./beam { Beam }
import ./locate { Hits, Locator }
import ./reach { PointSet }
import ./scan { Facing, Shot, Trace }
import ./screen { Picks }
import ./setup { Setup, SpreadAngle }
import ./spread { Cone, Ray }
import ./zones { Kind }

// All that has to be kept of a shot, to tally it later. `points` are the check points that it
// swept.
pub data HeldShot { shot: Shot, points: PointSet, picks: Picks, trace: ProofOnly<Trace> }

// There's an index for each way of facing.
pub type Beads { indexes: List<BeadIndex> }

// `held` has to have every shot of the scan, in order.
pub fn Beads.new(
  setup: Setup,
  spread_deg: SpreadAngle,
  locator: Locator,
  held: [HeldShot],
) -> Beads {
  proved require setup.spread_deg() == spread_deg and every it in held { it.is_of(locator) }

  claim result.are_of(setup, locator, traces_of(held))

  cone = Cone(setup, spread_deg)
  Beads {
    indexes: parallel.map(Facing.all, facing => {
      BeadIndex(cone, bead_samples(setup, locator, held, facing))
    }),
  }
}

// Returns those of the shots that face this way, and had good contact.
fn bead_samples(
  setup: Setup,
  locator: Locator,
  held: [HeldShot],
  facing: Facing,
) -> List<BeadSample> {
  proved require every it in held { it.is_of(locator) }

  claim every it in result { was_heard(setup, locator, traces_of(held), facing, it) }

  var found = List<BeadSample>(), hits = Hits {}
  for number, it in held {
    invariant every bead in found { was_heard(setup, locator, traces_of(held), facing, bead) }

    if it.shot.facing != facing or it.shot.contact_percent < setup.min_contact_percent { continue }

    locator.locate(u32(number), it.shot, it.picks, edit hits)
    sound = locator.probe.beam(it.shot)
    for i in 0..hits.count {
      if hits.kinds[i] != Kind.shape.code() { continue }
      ray = ray_of(it.shot, sound, hits, i)
      found.push(BeadSample { shot: hits.shot, sample: hits.samples[i], ray })
    }
  }

  found
}

inline fn ray_of(shot: Shot, sound: Beam, hits: Hits, i: Size) -> Ray {
  Ray(shot, sound.path_um(hits.samples[i]), hits.strengths[i])
}

// Changes the kind of each likely flaw that a bead sample explains.
pub fn Beads.mark_spread(self, setup: Setup, locator: Locator, shot: Shot, edit hits: Hits) {
  proved require hits.count <= hits.kinds.size

  claim identical(hits, Hits { ..old hits, kinds: hits.kinds })
  claim hits.kinds.size == old hits.kinds.size
  claim every i in 0..hits.count {
    hits.kinds[i] == (old hits).kinds[i]
      or ((old hits).kinds[i] == Kind.flaw.code()
        and hits.kinds[i] == Kind.spread.code()
        and @explain(setup, locator, shot, hits, i))
  }

  if shot.contact_percent < setup.min_contact_percent { return }

  sound = locator.probe.beam(shot)
  for i in 0..hits.count {
    if hits.kinds[i] == Kind.flaw.code() and @source_of(shot, sound, hits, i) is not none {
      hits.kinds[i] = Kind.spread.code()
    }
  }
}

// Returns a bead sample that explains hit number `i`, supposing that its shot had good contact.
pub fn Beads.source_of(self, shot: Shot, sound: Beam, hits: Hits, i: Size) -> BeadSample? {
  @indexes[Int(shot.facing)].find(ray_of(shot, sound, hits, i))
}
