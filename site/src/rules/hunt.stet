// Works out the whole hunt from a sketch.
import ./chart { Chart }
import ./coast { roughen }
import ./ground { Ground }
import ./shores { Shore, trace_shores }
import ./sketch { Sketch }
import ./tide { suggest_changes }

pub data Hunt { coast: Chart, shores: List<Shore> }

// `ground` is made from the sketch's loops. It's passed in since it changes far less often.
pub fn Hunt.new(sketch: Sketch, ground: Ground) -> Hunt {
  coast =
    roughen(ground.chart, suggest_changes(ground, sketch.roughness, sketch.coast_seed, []), [])
  shores = trace_shores(coast)
  Hunt { coast, shores }
}
