// What a sweep is asked to do.
import ./circuit { Circuit }
import ./drift { Condition }
import ./grid { Grid, Point }
import ./model
import ./outcome { Outcome }
import ./standing { Standing }
import ./targets { Target, Verdict }

pub data Job {
  circuit: Circuit,  // as fitted
  grid: Grid,
  targets: List<Target>,
  max_passes: Int,
  conditions: List<Condition> = [],
}

pub fn Job.has_drift(self) -> Bool { not @conditions.is_empty() }

// The same job for a plant that has drifted, and stays there.
pub fn Job.under(self, condition: Condition) -> Job {
  Job { circuit: condition.circuit, grid: @grid, targets: @targets, max_passes: @max_passes }
}

pub fn Job.outcome_at(self, point: Point) -> Outcome {
  @circuit.circulate(point.setting(), @max_passes)
}

// Circulated alone, it settles and meets every target, as fitted and in every condition.
pub spec fn Job.holds_at(self, point: Point) -> Bool {
  @ending_at(point).verdict(@targets) is :on_target and every condition in @conditions {
    @under(condition).ending_at(point).verdict(@targets) is :on_target
  }
}

// Circulated alone, it's unresolved as fitted, or else it's on target as fitted, and nothing but an
// unresolved condition keeps it from holding.
pub spec fn Job.needs_passes_at(self, point: Point) -> Bool {
  as_fitted = @ending_at(point).verdict(@targets)
  as_fitted is :unresolved
    or (as_fitted is :on_target and not @holds_at(point) and every condition in @conditions {
      @under(condition).ending_at(point).verdict(@targets) is :on_target | :unresolved
    })
}

pub spec fn Job.needs_passes(self) -> Bool {
  any index in 0..@grid.size { @needs_passes_at(@grid.point(index)) }
}

pub spec fn Job.ending_at(self, point: Point) -> model.Ending {
  model.trial(@circuit, point.setting()).ending(0, @max_passes)
}

// The model's verdict on the setting in a row and a column of the grid.
pub spec fn Job.verdict_in(self, row: Int, column: Int) -> Verdict {
  opaque

  if not (0 <= row < @grid.feeds.size() and 0 <= column < @grid.speeds.size()) {
    return :unresolved
  }

  point = Point { feed_tph: @grid.feed_of_row(row), speed_rpm: @grid.speeds.at(column) }
  @ending_at(point).verdict(@targets)
}

pub spec fn Job.standing_in(self, row: Int, column: Int) -> Standing {
  as_fitted = @verdict_in(row, column)
  Standing {
    as_fitted,
    never_loses_target: as_fitted is :on_target and every condition in @conditions {
      @under(condition).verdict_in(row, column) is :on_target | :unresolved
    },
    always_settles: as_fitted is :on_target | :off_target and every condition in @conditions {
      @under(condition).verdict_in(row, column) is :on_target | :off_target
    },
  }
}

// There's one standing for each setting, and each is in that setting's place.
pub spec fn Job.is_answered_by(self, standings: [Standing]) -> Bool {
  columns = @grid.speeds.size()
  standings.size == @grid.size and every index, standing in standings {
    standing == @standing_in(index / columns, index % columns)
  }
}
