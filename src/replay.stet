// Measures a fit, by circulating the fitted plant as each survey was run and comparing the samples.
import ./circuit { Circuit }
import ./lab { Passing, Survey }
import ./outcome { Stream }
import ./plant { Plant, Setting }
import ./sieves

pub data Replay {
  rejects_tph: F64,
  worst_miss: F64,  // of any sieve result, in percentage points
  load_miss: F64,   // as a share of the survey's own load
}

pub data Checked { survey: Survey, replay: Replay? }

pub fn check_surveys(plant: Plant, surveys: [Survey], max_passes: Int) -> List<Checked> {
  surveys.map(survey => Checked { survey, replay: replay(plant, survey, max_passes) })
}

// Returns none if the plant doesn't settle. The mill's capacity is left out, since it isn't fitted.
pub fn replay(plant: Plant, survey: Survey, max_passes: Int) -> Replay? {
  as_surveyed = Plant {
    ..plant,
    clinker: sieves.class_flows(survey.clinker, 1.0),
    mill_kw: survey.mill_kw,
    capacity_tph: F64.infinity(),
  }

  setting = Setting { feed_tph: survey.feed_tph, speed_rpm: survey.speed_rpm }
  :settled(steady) = Circuit.new(as_surveyed).circulate(setting, max_passes) else return none

  var worst_miss = 0.0
  for stream in Stream.all {
    for sieve, measured in sample(survey, stream) {
      worst_miss = max(worst_miss, (steady.passing(stream, sieve) - measured).abs())
    }
  }

  load_miss = (steady.load_tph() - survey.load_tph()).abs() / survey.load_tph()
  Replay { rejects_tph: steady.rejects_tph(), worst_miss, load_miss }
}

fn sample(survey: Survey, stream: Stream) -> Passing {
  match stream {
    :discharge => survey.discharge
    :rejects => survey.rejects
    :product => survey.product
  }
}
