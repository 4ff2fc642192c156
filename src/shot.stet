// What the tape, compass and clinometer said between two stations. Lengths are in metres and angles
// in degrees. A vector's x is east, y is north and z is up.
import vectors { Vec2, Vec3, vec2, vec3 }

pub type Point = Vec3<F64>

// The standard error of the instruments.
pub data Accuracy { length: F64 = 0.1, angle: F64 = 1.0 }

pub data Shot {
  tape: F64,
  compass: F64?,  // A vertical shot needs no bearing.
  slope: F64,
  declination: F64 = 0.0,
  accuracy: Accuracy = Accuracy {},
}

pub fn Shot.is_vertical(self) -> Bool { @slope.abs() == 90.0 }

// Returns the way that the surveyor faced, as a unit vector on the plan, unless the shot is
// vertical.
pub fn Shot.heading(self) -> Vec2<F64>? {
  if @is_vertical() { return none }

  compass = @compass else panic("a shot that isn't vertical has a bearing")
  bearing = (compass + @declination).to_radians()
  vec2(bearing.sin(), bearing.cos())
}

// Returns the way from the shot's first station to its second.
pub fn Shot.offset(self) -> Point {
  rise = @tape * @slope.to_radians().sin()
  heading = @heading() else return vec3(0.0, 0.0, rise)
  run = @tape * @slope.to_radians().cos()
  vec3(run * heading.x, run * heading.y, rise)
}

// Returns the square of the shot's expected error. An error in an angle grows with the tape.
pub fn Shot.variance(self) -> F64 {
  @accuracy.length.powi(2) + (@tape * @accuracy.angle.to_radians()).powi(2)
}

// The ways to get a reading backward. Swapping the stations reverses both the compass and the
// slope.
pub type Reversal = compass | slope | stations

// For a level or a vertical shot, the other two reversals would do nothing or repeat this one.
pub fn Shot.can_reverse(self, reversal: Reversal) -> Bool {
  if @is_vertical() { return reversal is :slope }
  @slope != 0.0 or reversal is :compass
}

pub fn Shot.reversed(self, reversal: Reversal) -> Shot {
  compass = @compass.map(degrees => (degrees + 180.0).floor_mod(360.0))
  match reversal {
    :compass => Shot { ..self, compass }
    :slope => Shot { ..self, slope: -@slope }
    :stations => Shot { ..self, compass, slope: -@slope }
  }
}
