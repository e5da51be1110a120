// The report's sections on the sweep: what's recommended, how the settings ended, and why.
import unicode { Align }
import ./grid { Point, as_text }
import ./lab { Lab }
import ./outcome { Steady, Stream }
import ./plant { Plant }
import ./sieves
import ./sweep { Counts, Pick }
import ./targets { Target }

pub fn headline(plant: Plant, picks: [Pick], counts: Counts) -> Text {
  if counts.on_target == 0 {
    return "Nothing is recommended: no setting settled and met every target.\n"
  }

  best = picks.first()
    else return "Nothing is recommended: no setting that's on target holds under drift.\n"
  energy = plant.kwh_per_ton(best.point.setting())
  "Recommended: {describe(best.point)}, using {energy.to_fixed(2)} kWh/t.\n"
}

pub fn tally(counts: Counts, tried: Int) -> Text {
  "Tried {tried.with_noun("setting", "settings")}: {counts.settled.with_commas()} settled "
    + "({counts.on_target.with_commas()} on target), {counts.overloaded.with_commas()} overloaded, "
    + "{counts.unresolved.with_commas()} unresolved.\n"
}

pub fn best_settings(plant: Plant, picks: [Pick]) -> Text {
  var rows: List<List<Text>> = [
    ["feed t/h", "rpm", "kWh/t", "mill load t/h", "of capacity", "circulating load"],
  ]

  for pick in picks {
    steady = pick.steady
    rows.push([
      as_text(pick.point.feed_tph),
      as_text(pick.point.speed_rpm),
      plant.kwh_per_ton(pick.point.setting()).to_fixed(2),
      steady.load_tph().to_fixed(1),
      percent(steady.load_tph(), steady.capacity_tph),
      percent(steady.rejects_tph(), steady.feed_tph),
    ])
  }

  "Best settings\n" + number_table(rows)
}

pub fn distributions(lab: Lab, plant: Plant, point: Point, steady: Steady) -> Text {
  clinker = sieves.percent_passing(plant.clinker)
  var rows: List<List<Text>> = [
    ["sieve um", "clinker", "discharge", "rejects", "product", "target"],
  ]
  for sieve, opening in lab.sieves {
    passing = [clinker[sieve]] + Stream.all.map(stream => steady.passing(stream, sieve))
    limits =
      lab.targets.filter(target => target.sieve == sieve).map(target => status(target, steady))
    rows.push(["{opening}"] + passing.map(two_places) + [limits.join("; ")])
  }

  rejects = steady.rejects_tph()
  flows = [steady.feed_tph, steady.product_tph() + rejects, rejects, steady.product_tph()]
  rows.push(["t/h"] + flows.map(two_places))

  energy = plant.kwh_per_ton(point.setting())
  "Percent passing at {describe(point)} ({energy.to_fixed(2)} kWh/t)\n"
    + unicode.format_table(rows, List.filled(5, Align.right))
}

fn status(target: Target, steady: Steady) -> Text {
  limits = if target.max_passing == 100.0 {
    "at least {target.min_passing}"
  } else if target.min_passing == 0.0 {
    "at most {target.max_passing}"
  } else {
    "{target.min_passing} to {target.max_passing}"
  }

  if target.is_met_by(steady) { return "{limits}: met" }
  if is_nearly_met(target, steady) { "{limits}: MISSED by under 0.01" } else { "{limits}: MISSED" }
}

// It's met, or missed by so little that with two places the product could print as the limit.
pub fn is_nearly_met(target: Target, steady: Steady) -> Bool {
  passing = steady.passing(:product, target.sieve)
  max(target.min_passing - passing, passing - target.max_passing) < 0.01
}

pub fn describe(point: Point) -> Text {
  "{as_text(point.feed_tph)} t/h at {as_text(point.speed_rpm)} rpm"
}

// A stream that's empty has no size distribution.
pub fn two_places(number: F64) -> Text {
  if number.is_nan() { "-" } else { number.to_fixed(2) }
}

pub fn percent(part: F64, whole: F64) -> Text { "{(100.0 * part / whole).to_fixed(1)}%" }

pub fn number_table(rows: [List<Text>]) -> Text {
  unicode.format_table(rows, rows[0].map(_ => Align.right))
}
