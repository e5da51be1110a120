// The whole circuit: a mill, its separator, and the clinker that's fed to them.
import ./separator { Separator }
import ./sieves { Sieves }

pub data Plant {
  sieves: Sieves,
  clinker: List<F64>,  // the share of the fresh feed that's in each class
  rates: List<F64>,    // how quickly each class but the pan breaks, in t/kWh
  mill_kw: F64,
  capacity_tph: F64,  // the most that the mill can take, counting fresh feed and rejects
  separator: Separator,
} where clinker.size == sieves.size, rates.size == sieves.size - 1

// Any real plant is.
pub fn Plant.is_ordinary(self) -> Bool {
  @sieves.size <= 1000
    and @clinker.all(share => 0.0 <= share <= 1.0)
    and @rates.all(rate => 0.0 <= rate <= 1e20)
    and 0.0 <= @mill_kw <= 1e20
}

// What the operator chooses.
pub data Setting { feed_tph: F64, speed_rpm: F64 }

// Returns the energy that the mill and the separator spend on each ton of cement, once the circuit
// has settled and as much leaves it as is fed.
pub fn Plant.kwh_per_ton(self, setting: Setting) -> F64 {
  (@mill_kw + @separator.power_at(setting.speed_rpm)) / setting.feed_tph
}
