// Three functions of the GNU C library. libm.c answers the port.

// Each answer is tested against its type, so no NaN or infinity gets into a calculation.
pub type Finite = F64 where -F64.max_value() <= it <= F64.max_value()
pub type Magnitude = F64 where 0.0 <= it <= F64.max_value()

pub port Libm {
  hypot(x: F64, y: F64) readonly -> Magnitude
  sqrt(x: F64) readonly -> Magnitude
  log10(x: F64) readonly -> Finite
}
