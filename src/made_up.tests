// Minutes that are made by hand, for the tests to share.
import ./flight { Minute }
import ./sphere { cos, direction, sin }

// What the target meets in a minute.
pub type Sky = clear | low | high | sunny | low_and_sunny | high_and_sunny

pub const target = direction(0.0, 0.0)

pub fn minute_of(sky: Sky) -> Minute {
  elevation = match sky {
    :clear | :sunny => 40.0
    :low | :low_and_sunny => 10.0
    :high | :high_and_sunny => 70.0
  }

  Minute {
    zenith: direction(90.0 - elevation, 0.0),
    sun: direction(0.0, if sky is :sunny | :low_and_sunny | :high_and_sunny { 30.0 } else { 80.0 }),
    lowest_sine: sin(20.0),
    highest_sine: sin(55.0),
    sun_cosine: cos(45.0),
  }
}
