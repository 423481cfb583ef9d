// Keeps the trail out of the Keep out patches, or says why it can't.
import ./compass { Compass }
import ./cordon { Cordon, clearance, is_barred, stays_outside }
import ./ground { Ground }
import ./line { Line }
import ./point { Point, pace }
import ./route { Snag, plot }
import ./trail { Trail }

// No leg, walked or rowed, starts in a patch or comes within half a pace of its outline.
pub spec fn keeps_out(trail: Trail, cordons: [Cordon]) -> Bool {
  every leg in trail.legs {
    every cordon in cordons {
      stays_outside(Line { from: leg.from, to: leg.to() }, pace / 2, cordon)
    }
  }
}

fn is_clear(trail: Trail, cordons: [Cordon]) -> Bool {
  claim if result { keeps_out(trail, cordons) }
  claim if cordons.is_empty() { result }

  for leg in trail.legs {
    for cordon in cordons {
      if not cordon.is_clear_of(clearance, Line { from: leg.from, to: leg.to() }) { return false }
    }
  }

  true
}

pub fn plot_around(cordons: [Cordon], stroke: [Point], ground: Ground, compass: Compass) -> Trail
    fails Snag {
  claim if succeeds { keeps_out(result, cordons) }

  plain = plot(stroke, ground, compass)
  if is_clear(plain, cordons) { return plain }
  if is_barred(stroke[0], cordons) { fail Snag.starts_in_patch }
  if is_barred(stroke[stroke.size - 1], cordons) { fail Snag.ends_in_patch }
  fail Snag.blocked
}
