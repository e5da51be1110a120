// Plants for the tests to run.
import ./circuit { Circuit }
import ./drift { Drift }
import ./grid { Grid, Range }
import ./job { Job }
import ./lab { Lab, Passing, Survey }
import ./outcome { Split, Steady }
import ./plain
import ./plant { Plant, Setting }
import ./separator { Separator }
import ./sieves
import ./standing { Standing }
import ./targets { Target, Verdict, judge }
import ./standings { Standings }

// A plant that makes ordinary cement at about 100 t/h and 1,000 rpm.
pub fn works() -> Plant {
  Plant {
    sieves: [4000.0, 1000.0, 250.0, 90.0, 45.0, 20.0, 8.0],
    clinker: [0.7, 0.2, 0.05, 0.03, 0.01, 0.01, 0.0],
    rates: [1.6, 0.6, 0.24, 0.09, 0.055, 0.03],
    mill_kw: 3600.0,
    capacity_tph: 400.0,
    separator: Separator {
      reference_rpm: 1000.0,
      cut_um: 40.0,
      sharpness: 2.5,
      bypass: 0.15,
      power_kw: 200.0,
    },
  }
}

// At least 90% has to pass 45 microns, and at most 40% may pass 8.
pub const cement: List<Target> = [
  Target { sieve: 4, min_passing: 90.0 },
  Target { sieve: 6, max_passing: 40.0 },
]

type Knob = Int where 0 <= it <= 15

// How a generated plant differs from the works. Its rates and its clinker follow no curve.
pub data Variation { rates: [Knob; 6], clinker: [Knob; 7], sharpness: Knob, bypass: Knob }

pub fn Variation.plant(self) -> Plant {
  base = works()
  parts = F64(@clinker.sum() + 1)
  Plant {
    ..base,
    clinker: List.filled_by(7, i => F64(@clinker[i] + Int(i == 0)) / parts),
    rates: List.filled_by(6, i => base.rates[i] * (0.5 + F64(@rates[i]) / 8.0)),
    separator: separator_of(@sharpness, @bypass),
  }
}

// How a generated plant with a real lab's stack differs from the works. Its sieves are unevenly
// spaced, from 25 mm down to 5 microns.
pub data Stack {
  sieves: Int where 15 <= it <= 30,
  gaps: [Knob; 30],
  rates: [Knob; 30],
  clinker: [Knob; 30],
  sharpness: Knob,
  bypass: Knob,
}

pub fn Stack.plant(self) -> Plant {
  steps = List.filled_by(@sieves, i => F64(8 * i + @gaps[..i].sum()))
  openings = steps.map(step => sieves.Positive(25_000.0 * 0.0002.pow(step / steps[@sieves - 1])))
  parts = F64(@clinker[..@sieves].sum() + 1)
  Plant {
    ..works(),
    sieves: openings,
    clinker: List.filled_by(@sieves, i => F64(@clinker[i] + Int(i == 0)) / parts),
    rates: List.filled_by(
      @sieves - 1,
      i => 0.004 * openings[i].pow(0.7) * (0.5 + F64(@rates[i]) / 8.0),
    ),
    separator: separator_of(@sharpness, @bypass),
  }
}

fn separator_of(sharpness: Knob, bypass: Knob) -> Separator {
  Separator {
    ..works().separator,
    sharpness: 1.0 + F64(sharpness) / 3.0,
    bypass: F64(bypass) / 30.0,
  }
}

// From a trickle to more than the mill can take, and from a slow rotor to a very fast one.
pub fn setting_of(choice: (u8, u8)) -> Setting {
  Setting { feed_tph: 10.0 + 1.6 * F64(choice.0), speed_rpm: 300.0 + 8.0 * F64(choice.1) }
}

// Reads ranges that have spaces between them.
pub fn ranges_of(text: Str) -> List<Range> {
  text.words().map(word => Range.read(word) else panic("that's a range"))
}

pub fn grid_of(feeds: Str, speeds: Str) -> Grid {
  Grid.new(ranges_of(feeds), ranges_of(speeds)) else panic("it's small")
}

// A job whose targets are those of ordinary cement.
pub fn job_of(plant: Plant, grid: Grid, max_passes: Int = 2000, drift: Drift = Drift {}) -> Job {
  conditions = drift.conditions(plant)
  Job { circuit: Circuit.new(plant), grid, targets: cement, max_passes, conditions }
}

// A settled circuit of three classes, whose product has this percentage passing both lower sieves.
pub fn steady_passing(percent: F64) -> Steady {
  splits = [100.0 - percent, 0.0, percent][..].map(tph => Split { product: F32(tph), rejects: 0.0 })
  :settled(steady) = outcome.of_still_flows(100.0, 400.0, splits) else panic("it balances")
  steady
}

pub fn standings_of(all: [Standing]) -> Standings {
  var packed = Standings.new()
  for standing in all { packed.add(standing, 1) }
  packed
}

// A setting's verdicts as fitted and then in each condition, from circulating it alone.
pub fn verdicts_alone(job: Job, setting: Setting) -> List<Verdict> {
  circuits = [job.circuit] + job.conditions.map(condition => condition.circuit)
  circuits.map(circuit => judge(circuit.circulate(setting, job.max_passes), job.targets))
}

pub fn without_drift(all: [Verdict]) -> Standings {
  standings_of(all.map(verdict => Standing(verdict)))
}

pub fn verdicts_in(packed: Standings) -> List<Verdict> {
  list_of(packed).map(standing => standing.as_fitted)
}

pub fn list_of(packed: Standings) -> List<Standing> {
  var all = List<Standing>()
  for run in packed.runs { all.grow_to(run.end, run.standing) }
  all
}

fn sieve_results(flows: [F64], places: Int) -> Passing {
  List.filled_by(flows.size, i => {
    (100.0 * (plain.total(flows[i..]) / plain.total(flows))).round_to(places)
  })
}

// What a lab would find in the plain model of a plant, if it read its sieves to so many places.
pub fn lab_of(plant: Plant, settings: [Setting], places: Int) -> Lab {
  surveys = settings.map(setting => {
    flows = plain.circulate(Plant { ..plant, capacity_tph: F64.infinity() }, setting)
    discharge = List.filled_by(flows.product.size, i => flows.product[i] + flows.rejects[i])
    speed_ratio = setting.speed_rpm / plant.separator.reference_rpm
    Survey {
      feed_tph: setting.feed_tph,
      speed_rpm: setting.speed_rpm,
      mill_kw: plant.mill_kw,
      separator_kw: plant.separator.power_kw * speed_ratio * speed_ratio * speed_ratio,
      clinker: sieve_results(plant.clinker, places),
      discharge: sieve_results(discharge, places),
      rejects: sieve_results(flows.rejects, places),
      product: sieve_results(flows.product, places),
    }
  })

  Lab { sieves: plant.sieves, capacity_tph: plant.capacity_tph, surveys, targets: [] }
}
