// How the separator splits each size between the product and the rejects: its Tromp curve.
//
//     share in the product = (1 - bypass) / (1 + (size / cut)^sharpness)
//
// By Stokes' law the cut size falls in proportion as the rotor speeds up.

// A cement separator is well below this. Here the sizes of which a quarter and three quarters leave
// are only 25% apart. It also keeps the two factors below from overflowing at any real speed.
pub const max_sharpness = 10.0

pub data Separator {
  reference_rpm: F64,
  cut_um: F64,  // at the reference speed
  sharpness: F64,
  bypass: F64,    // the share that goes back to the mill whatever its size
  power_kw: F64,  // at the reference speed
}

// The curve's power is the product of these two factors, so a sweep can work out the first just
// once for each class.
pub fn Separator.size_factor(self, size_um: F64) -> F64 { (size_um / @cut_um).pow(@sharpness) }
pub fn Separator.speed_factor(self, rpm: F64) -> F64 { (rpm / @reference_rpm).pow(@sharpness) }

pub inline fn Separator.product_share(self, size_factor: F64, speed_factor: F64) -> F64 {
  (1.0 - @bypass) / (1.0 + size_factor * speed_factor)
}

// A rotor's power goes with the cube of its speed.
pub fn Separator.power_at(self, rpm: F64) -> F64 { @power_kw * (rpm / @reference_rpm).powi(3) }
