// Finds a bead sample that explains an echo, without trying each of the millions that a scan may
// have. They're halved again and again by where they are, and a search passes over any part whose
// bounds show that nothing in it will do.
import ./spread { Cone, Ray }

// A part that has no more samples than this isn't halved.
const max_leaf_size = 32

pub data BeadSample { shot: u32, sample: u16, ray: Ray }

data Extent { from: F64 = F64.infinity(), to: F64 = -F64.infinity() }

// Where some bead samples' paths end, and how strong the strongest is.
data Bounds {
  around: Extent = Extent {},
  along: Extent = Extent {},
  across: Extent = Extent {},
  strongest: F32 = 0.0,
}

// A range of the samples. Unless it's a leaf, the next part is its first half.
data Part { bounds: Bounds, from: Size, to: Size, second_half: Size? = none }

pub type BeadIndex {
  pub readonly cone: Cone,
  pub readonly samples: List<BeadSample>,
  parts: List<Part>,
}

// The samples have to be from shots that had good contact, and that all face the same way.
pub fn BeadIndex.new(cone: Cone, take samples: List<BeadSample>) -> BeadIndex {
  claim identical(result.cone, cone) and is_permutation(result.samples, old samples)

  var parts = List<Part>()
  add_parts(cone, edit samples, 0, edit parts)
  BeadIndex { cone, samples, parts }
}

// Adds a part for these samples, which are numbered from `first` on, and then its halves.
fn add_parts(cone: Cone, edit samples: [BeadSample], first: Size, edit parts: List<Part>) {
  claim is_permutation(samples, old samples)

  (whole, bounds) = (parts.size, Bounds(cone, samples))
  parts.push(Part { bounds, from: first, to: first + samples.size })
  if samples.size <= max_leaf_size { return }

  middle = halve(cone, bounds, edit samples)
  add_parts(cone, edit samples[..middle], first, edit parts)
  parts[whole].second_half = parts.size
  add_parts(cone, edit samples[middle..], first + middle, edit parts)
}

// Parts the samples across their longest extent, and returns where the second half begins.
fn halve(cone: Cone, bounds: Bounds, edit samples: [BeadSample]) -> Size {
  claim is_permutation(samples, old samples)

  // A search reaches half a beam's width around the pipe, and about the tolerance the other ways.
  around = bounds.around.length() * 2.0 * cone.tolerance_um / F64(cone.beam_width_um)
  (along, across) = (bounds.along.length(), bounds.across.length())
  count = if around >= along and around >= across {
    move_to_front(edit samples, ray => F64(ray.around_um) < bounds.around.middle())
  } else if along >= across {
    move_to_front(edit samples, ray => cone.end_of(ray).along_um < bounds.along.middle())
  } else {
    move_to_front(edit samples, ray => cone.end_of(ray).across_um < bounds.across.middle())
  }

  // Samples that are all at one place can be parted anywhere.
  if count == 0 { samples.size / 2 } else { count }
}

// Returns how many it moved.
inline fn move_to_front(edit samples: [BeadSample], is_wanted: fn(Ray) -> Bool) -> Size {
  claim is_permutation(samples, old samples)

  var count: Size = 0
  for i in 0..samples.size {
    if is_wanted(samples[i].ray) {
      samples.swap(count, i)
      count += 1
    }
  }

  count
}

// The same samples, given in the same order, always lead to the same answer.
pub fn BeadIndex.find(self, echo: Ray) -> BeadSample? {
  claim if result is some(found) { @has_source(found, echo) }

  @search(0, echo)
}

pub spec fn BeadIndex.has_source(self, found: BeadSample, echo: Ray) -> Bool {
  any it in @samples { identical(it, found) and @cone.explains(it.ray, echo) }
}

fn BeadIndex.search(self, number: Size, echo: Ray) -> BeadSample? {
  claim if result is some(found) { @has_source(found, echo) }

  part = @parts[number]
  if not part.bounds.may_explain(@cone, echo) { return none }
  if part.second_half is some(second) {
    return @search(number + 1, echo) else @search(second, echo)
  }

  @samples[part.from..part.to].first_where(it => @cone.explains(it.ray, echo))
}

fn Bounds.new(cone: Cone, samples: [BeadSample]) -> Bounds {
  var bounds = Bounds {}
  for it in samples {
    end = cone.end_of(it.ray)
    bounds.around.add(F64(it.ray.around_um))
    bounds.along.add(end.along_um)
    bounds.across.add(end.across_um)
    if it.ray.strength > bounds.strongest { bounds.strongest = it.ray.strength }
  }

  bounds
}

// This takes the same steps as `Cone.explains`, so that rounding can't rule out a sample that
// passes there.
inline fn Bounds.may_explain(self, cone: Cone, echo: Ray) -> Bool {
  if echo.strength >= @strongest { return false }

  (around_um, lap_um) = (F64(echo.around_um), F64(cone.lap_um))
  apart_um = min(@around.nearest(around_um), lap_um - @around.farthest(around_um))
  if 2.0 * apart_um > F64(cone.beam_width_um) { return false }

  (start, path_um) = (cone.start_of(echo), F64(echo.path_um))
  across_um = @across.nearest(start.across_um)
  nearest_um = spread.length(@along.nearest(start.along_um), across_um)
  farthest_um = spread.length(@along.farthest(start.along_um), @across.farthest(start.across_um))
  nearest_um - path_um <= cone.tolerance_um
    and path_um - farthest_um <= cone.tolerance_um
    and cone.is_weak_enough(echo.strength, @strongest, @along.to - start.along_um, across_um)
}

inline fn Extent.add(edit self, um: F64) {
  if um < @from { @from = um }
  if um > @to { @to = um }
}

inline fn Extent.length(self) -> F64 { @to - @from }

inline fn Extent.middle(self) -> F64 { (@from + @to) / 2.0 }

// These two return how far a place is from the extent's nearest point, and from its farthest.
inline fn Extent.nearest(self, um: F64) -> F64 { max(max(@from - um, um - @to), 0.0) }

inline fn Extent.farthest(self, um: F64) -> F64 { max(um - @from, @to - um) }
