// Minutes that are made by hand, for the tests to share.
import ./minute { Minute, Moon, OptionalLimits, Shade }
import ./sphere { cos, direction, sin }

// What the target meets in a minute.
pub type Sky =
  | clear
  | low
  | high
  | sunny
  | low_and_sunny
  | high_and_sunny
  | daylight
  | below_float
  | unshaded
  | moonlit
  | worst

pub const target = direction(0.0, 0.0)

pub fn minute_of(sky: Sky) -> Minute {
  elevation = match sky {
    :clear | :sunny | :daylight | :below_float | :unshaded | :moonlit => 40.0
    :low | :low_and_sunny => 10.0
    :high | :high_and_sunny | :worst => 70.0
  }

  optional_limits = OptionalLimits {
    is_daylight: sky is :daylight | :worst,
    is_below_float: sky is :below_float | :worst,
    shade: if sky is :unshaded | :worst { Shade { from: 0.0, to: 1.0 } } else { none },
    moon: if sky is :moonlit | :worst { Moon { center: target, cosine: cos(30.0) } } else { none },
  }

  Minute {
    zenith: direction(90.0 - elevation, 0.0),
    sun: direction(
      0.0,
      if sky is :sunny | :low_and_sunny | :high_and_sunny | :worst { 30.0 } else { 80.0 },
    ),
    lowest_sine: sin(20.0),
    highest_sine: sin(55.0),
    sun_cosine: cos(45.0),
    optional_limits: Frozen.of(optional_limits),
  }
}
