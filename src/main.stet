// cement-mill LAB.json --feed FROM:TO:STEP --speed FROM:TO:STEP
//
// Fits a mill and its separator to the lab's surveys, circulates every setting until it settles,
// and reports the highest output that meets the lab's targets.
import cli
import io
import system
import ./caution_specs { is_over_ten_percent_outside, is_under_wide_gap }
import ./cautions
import ./circuit { Circuit }
import ./drift { Allowance, Drift }
import ./fit
import ./grid { Grid, Range }
import ./job { Job }
import ./lab { Lab }
import ./layout
import ./plant { Plant }
import ./replay
import ./sweep { Sweep }
import ./targets { Target }
import ./verdict_table

const program = "cement-mill"
const default_passes = 2000

type Count = Int where it >= 1
type Ranges = List<Range> where it.size >= 1

// Finds a cement mill's highest output that meets the lab's fineness targets.
// Every feed rate of every --feed is tried once with every speed of every --speed.
data Options {
  file: cli.File,  // the lab's sieves, surveys and targets, as JSON
  feed: Ranges,  // the feed rates to try, in t/h: one number, or FROM:TO:STEP
  speed: Ranges,  // the separator speeds to try, in rpm: one number, or FROM:TO:STEP
  hardness_drift: Allowance = 0,  // how far the breakage rates may drift either way: 0 to 50%
  cut_drift: Allowance = 0,  // how far the cut size may drift either way: 0 to 50%
  best: Count = 5,  // how many of the best settings to list
  max_passes: Count = default_passes,  // passes round the loop before a setting is unresolved
}

Options is cli.Cli {
  file as "LAB.json"
  feed as "--feed RANGE"
  speed as "--speed RANGE"
  hardness_drift as "--hardness-drift P"
  cut_drift as "--cut-drift P"
}

fn Options.drift(self) -> Drift { Drift { hardness: @hardness_drift, cut: @cut_drift } }

fn Options.job(self, fitted: Plant, settings: Grid, targets: [Target]) -> Job {
  Job {
    circuit: Circuit.new(fitted),
    grid: settings,
    targets,
    max_passes: @max_passes,
    conditions: @drift().conditions(fitted),
  }
}

// A small --max-passes mustn't make the fit look poor.
fn Options.replay_passes(self) -> Int { max(@max_passes, default_passes) }

// The text is the whole report but its last table, which is written from the sweep.
data Study { text: Text, swept: Sweep, has_recommendation: Bool }

fn study(results: Lab, settings: Grid, options: Options) -> Study {
  proved require settings.is_of(options.feed, options.speed)

  // The sweep's claims are about its job, which has to be the one that was asked for.
  claim result.swept.job.grid == settings and result.swept.job.max_passes == options.max_passes
  claim identical(result.swept.job.targets, results.targets)
  claim identical(result.swept.job.circuit.plant.capacity_tph, results.capacity_tph)

  // Drift never changes the fit, and the conditions are that fit's.
  spec fitted = result.swept.job.circuit.plant
  claim identical(fitted, fit.fit_plant(results))
  claim identical(result.swept.job.conditions, options.drift().conditions(fitted))

  // Whatever the cautions, there's a recommendation just when some setting holds.
  claim result.has_recommendation == result.swept.standings.list().any(standing => standing.holds())

  // A recommendation that's far from the surveys always has its caution.
  claim if result.swept.best(options.best).first() is some(best)
      and is_over_ten_percent_outside(best.point.speed_rpm, results.surveys) {
    result.text.contains(cautions.far_from_surveys)
  }

  // So does a target that's under a wide gap in the sieves, whatever is recommended.
  claim every target in results.targets {
    if is_under_wide_gap(results.sieves, target.sieve) {
      result.text.contains(cautions.under_wide_gap(results.sieves[target.sieve]))
    }
  }

  // Nobody is told that nothing works, without a caution, if the passes may have been too few.
  claim if not result.has_recommendation and result.swept.job.needs_passes() {
    result.text.contains(cautions.too_few_passes)
  }

  swept = sweep.run(options.job(fit.fit_plant(results), settings, results.targets))
  picks = swept.best(options.best)
  checks = replay.check_surveys(swept.job.circuit.plant, results.surveys, options.replay_passes())
  text = layout.text(results, swept, picks, checks, cautions.all(results, swept, picks, checks))
  Study { text, swept, has_recommendation: not picks.is_empty() }
}

fn Study.write(self) {
  io.write_stdout(@text)
  job = @swept.job
  verdict_table.write(job.grid, @swept.standings, job.has_drift(), piece => io.write_stdout(piece))
}

fn complain(exit_code: u8, message: Str) -> u8 {
  io.report(exit_code, "cement-mill: {system.unquoted_line(message)}")
}

fn main() -> u8 {
  options = cli.read<Options>(program, reject_repeats: true) catch e { return cli.report(e) }
  settings = Grid.new(options.feed, options.speed)
    else return complain(2, "--feed and --speed give too many settings to count")
  source = io.read(options.file.path()) catch e { return complain(2, "{e}") }
  results = lab.parse(source) catch e { return complain(2, e.message) }

  found = study(results, settings, options)
  found.write() catch e { return complain(3, "the report is incomplete: {e}") }
  if found.has_recommendation { 0 } else { 1 }
}
