// How far the plant may wander from its fit, and the conditions at the ends of that.
import ./circuit { Circuit }
import ./plant { Plant }
import ./separator { Separator }

// How far something may drift either way, in percent.
pub type Allowance = Decimal(3) where 0 <= it <= 50, "must be a percentage from 0 to 50"

pub data Drift { hardness: Allowance = 0, cut: Allowance = 0 }

pub data Condition { name: Text, circuit: Circuit }

// Returns the conditions in the report's order. Without drift, there are none.
pub fn Drift.conditions(self, fitted: Plant) -> List<Condition> {
  claim result.size == 2 * (Int(@hardness > 0) + Int(@cut > 0))

  // Only the rates and the cut size differ from the fit.
  claim every condition in result { is_same_but_for_drift(condition.circuit.plant, fitted) }

  if @hardness == 0 and @cut == 0 { return [] }

  var conditions = List<Condition>()
  for clinker in ends(@hardness, "hard", "soft") {
    for cut in ends(@cut, "coarse", "fine") {
      plant = drifted(fitted, 1.0 - clinker.share, 1.0 + cut.share)
      name = [clinker.name, cut.name].filter(word => not word.is_empty()).join(", ")
      conditions.push(Condition { name, circuit: Circuit.new(plant) })
    }
  }

  conditions
}

pub spec fn is_same_but_for_drift(plant: Plant, fitted: Plant) -> Bool {
  identical(plant.sieves, fitted.sieves)
    and identical(plant.clinker, fitted.clinker)
    and identical(plant.mill_kw, fitted.mill_kw)
    and identical(plant.capacity_tph, fitted.capacity_tph)
    and identical(
      Separator { ..plant.separator, cut_um: fitted.separator.cut_um },
      fitted.separator,
    )
}

// How much harder the clinker is than as fitted, or how much coarser the cut.
data End { name: Text, share: F64 }

// What doesn't drift stays as fitted, and isn't named.
fn ends(drift: Allowance, above: Str, below: Str) -> List<End> {
  if drift == 0 { return [End { name: "", share: 0.0 }] }

  share = F64(drift.units) / 100_000.0
  [End { name: above, share }, End { name: below, share: -share }]
}

// The cut size goes inversely with the speed, so scaling it at one speed scales it at all of them.
fn drifted(fitted: Plant, rate_factor: F64, cut_factor: F64) -> Plant {
  Plant {
    ..fitted,
    rates: fitted.rates.map(rate => rate * rate_factor),
    separator: Separator { ..fitted.separator, cut_um: fitted.separator.cut_um * cut_factor },
  }
}
