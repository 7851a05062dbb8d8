// Does all the work that needs a shot's raw samples. That's finding the ones above the level, and
// the check points that the shot swept.
import ./batch { Job }
import ./beads { are_picks_of }
import ./reach { PointSet }
import ./scan { Shot, Trace }
import ./screen { Picks, Screen }

pub type Screener {
  screen: Screen = Screen(),
  // The last shot's aim, and the check points that it swept.
  last: (Shot, PointSet)? = none,
  pub readonly job: ProofOnly<Job>,
}
  claim @screen.suits(@job.locator.level)
  claim if @last is some((aim, points)) { @job.sweeps(aim, points) }

pub fn Screener.new(job: Job) -> Screener {
  claim identical(result.job, job)

  Screener { job: proof_only(job) }
}

// Replaces `picks` with the shot's samples that are above the level, and returns the check points.
pub fn Screener.screen_shot(
  edit self,
  job: Job,
  shot: Shot,
  amplitudes: [u8],
  edit picks: Picks,
) -> PointSet {
  require amplitudes.size == 2 * Int(shot.sample_count)
  proved require identical(job, @job)

  spec trace = Trace { shot, amplitudes }
  claim identical(job, @job)
  claim are_picks_of(job.locator, trace, picks) and job.has_points(trace, result)

  // A dead channel would have missed any flaw, however well it was aimed.
  points: PointSet = if is_silent(amplitudes) { 0 } else { @recall_points(job, shot.aim()) }
  @screen.pick(job.locator.level, shot, amplitudes, edit picks)
  points
}

simd fn is_silent(amplitudes: [u8]) -> Bool {
  claim result == every byte in amplitudes { byte == 0 }

  for byte in amplitudes {
    if byte != 0 { return false }
  }

  true
}

// A probe that's run around the pipe has the same aim shot after shot.
fn Screener.recall_points(edit self, job: Job, aim: Shot) -> PointSet {
  proved require identical(job, @job)

  claim job.sweeps(aim, result) and identical(job, @job)

  if @last is some((last_aim, points)) and last_aim == aim { return points }

  points = job.locator.points_swept(aim)
  @last = (aim, points)
  points
}
