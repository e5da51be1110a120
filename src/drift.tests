import ./plain
import ./samples { Variation }

fn names(drift: Drift) -> List<Text> {
  drift.conditions(samples.works()).map(condition => condition.name)
}

expect names(Drift {}).is_empty()
expect names(Drift { hardness: 0.001 }) == ["hard", "soft"]
expect names(Drift { cut: 50 }) == ["coarse", "fine"]

expect names(Drift { hardness: 5, cut: 3 })
  == ["hard, coarse", "hard, fine", "soft, coarse", "soft, fine"]

// Returns what a condition's name says that a fitted number is multiplied by.
fn factor(name: Str, drift: Allowance, lower: Str, higher: Str) -> F64 {
  if name.contains(lower) { return (100.0 - F64(drift)) / 100.0 }
  if name.contains(higher) { (100.0 + F64(drift)) / 100.0 } else { 1.0 }
}

test "a condition has the rates and the cut size that its name says, and nothing else differs" (
  variation: Variation,
  drawn: Drift,
) {
  fitted = variation.plant()
  drift = each(drawn, Drift { ..drawn, hardness: 0 }, Drift { ..drawn, cut: 0 })
  for condition in drift.conditions(fitted) {
    plant = condition.circuit.plant
    rate_factor = factor(condition.name, drift.hardness, lower: "hard", higher: "soft")
    cut_factor = factor(condition.name, drift.cut, lower: "fine", higher: "coarse")
    expect plain.are_near(plant.rates, fitted.rates.map(rate => rate * rate_factor), 1e-12)
    expect plant.separator.cut_um.is_near(fitted.separator.cut_um * cut_factor, 1e-12)

    separator = Separator { ..plant.separator, cut_um: fitted.separator.cut_um }
    expect Plant { ..plant, rates: fitted.rates, separator } == fitted
  }
}
