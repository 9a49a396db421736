pub data Complex { re: F64, im: F64 }

pub Complex is vector

pub const zero = Complex { re: 0.0, im: 0.0 }
pub const one = Complex { re: 1.0, im: 0.0 }

pub fn polar(length: F64, angle: F64) -> Complex {
  Complex { re: length * angle.cos(), im: length * angle.sin() }
}

pub fn Complex.times(self, other: Complex) -> Complex {
  Complex { re: @re * other.re - @im * other.im, im: @re * other.im + @im * other.re }
}

pub fn Complex.conjugate(self) -> Complex { Complex { re: @re, im: -@im } }
pub fn Complex.length_squared(self) -> F64 { @re * @re + @im * @im }
pub fn Complex.length(self) -> F64 { @re.hypot(@im) }
pub fn Complex.angle(self) -> F64 { @im.atan2(@re) }
pub fn Complex.exp(self) -> Complex { polar(@re.exp(), @im) }
