import ./cautions { fits_well }
import ./fit { fit_plant }
import ./lab { Lab }
import ./samples { Variation, lab_of }

fn survey_of(plant: Plant, places: Int = 1) -> Lab {
  lab_of(plant, [Setting { feed_tph: 90.0, speed_rpm: 1000.0 }], places)
}

fn replayed(plant: Plant, survey: Survey) -> Replay {
  replay(plant, survey, 2000) else panic("it should settle")
}

test "a plant that's fitted to an exact survey reproduces it" (variation: Variation) {
  lab = survey_of(variation.plant(), places: 9)
  found = replayed(fit_plant(lab), lab.surveys[0])
  expect found.worst_miss <= 0.5
  expect (found.rejects_tph / lab.surveys[0].rejects_tph()).is_near(1.0, 0.03)
}

// A thin stream of rejects magnifies the rounding many times, so this asks about the whole load.
test "rounding a survey to a tenth of a point doesn't make its fit poor" (variation: Variation) {
  lab = survey_of(variation.plant())
  found = replayed(fit_plant(lab), lab.surveys[0])
  expect fits_well(found)
  expect ((90.0 + found.rejects_tph) / (90.0 + lab.surveys[0].rejects_tph())).is_near(1.0, 0.03)
}

test "a thin stream of rejects is reproduced too" {
  mostly_dust = Variation {
    rates: [0, 0, 0, 3, 0, 0],
    clinker: [0, 0, 0, 0, 0, 0, 4],
    sharpness: 0,
    bypass: 0,
  }

  lab = survey_of(mostly_dust.plant())
  expect replayed(fit_plant(lab), lab.surveys[0]).worst_miss <= 0.5
}

test "smoothing doesn't flatten a sharp bend that the sieves show" {
  kinked = Variation {
    rates: [1, 3, 12, 0, 0, 0],
    clinker: [0, 0, 0, 0, 0, 0, 3],
    sharpness: 0,
    bypass: 0,
  }

  lab = survey_of(kinked.plant(), places: 9)
  expect replayed(fit_plant(lab), lab.surveys[0]).worst_miss <= 0.1
}

test "a wrong result in any sample shows as a miss" {
  var survey = copy survey_of(samples.works()).surveys[0]
  match each(Stream.all) {
    :discharge => survey.discharge[6] -= 3.0
    :rejects => survey.rejects[6] -= 3.0
    :product => survey.product[6] -= 3.0
  }

  found = replayed(samples.works(), survey)
  expect found.worst_miss.is_near(3.0, 0.1) and not fits_well(found)
}

test "a survey is replayed with its own power and clinker, and with no limit on the load" {
  other_day = Plant {
    ..samples.works(),
    mill_kw: 3000.0,
    clinker: [0.0, 0.0, 0.5, 0.5, 0.0, 0.0, 0.0],
  }

  small = Plant { ..samples.works(), capacity_tph: 1.0 }
  expect replayed(small, survey_of(other_day).surveys[0]).worst_miss <= 0.06
}

test "a plant that never settles has no replay" {
  idle = Plant { ..samples.works(), rates: List.filled(6, 0.0) }
  expect replay(idle, survey_of(samples.works()).surveys[0], 2000) is none
}

expect max(0.0, F64.nan()).is_nan() and max(F64.nan(), 0.0).is_nan()
