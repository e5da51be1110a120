// What a sweep is asked to do.
import ./circuit { Circuit }
import ./grid { Grid, Point }
import ./outcome { Outcome }
import ./targets { Target }

pub data Job { circuit: Circuit, grid: Grid, targets: List<Target>, max_passes: Int }

pub fn Job.outcome_at(self, point: Point) -> Outcome {
  @circuit.circulate(point.setting(), @max_passes)
}
