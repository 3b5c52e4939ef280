// The whole flight, as a Minute for each of its minutes.
import ./limits { Limits }
import ./minute { Minute }
import ./track { Hole, Track }

pub data Flight { start: Moment, limits: Limits, minutes: List<Minute>, holes: List<Hole> = [] }

// There has to be a position for each minute, as `track.parse` gives.
pub fn Flight.new(track: Track, limits: Limits) -> Flight {
  require track.positions.size > 0

  // Each minute is judged from the balloon's position in that minute, by the team's limits.
  claim result.start == track.positions[0].time and result.minutes.size == track.positions.size
  claim every at, position in track.positions {
    identical(result.minutes[at], Minute.new(position, limits))
  }

  Flight {
    start: track.positions[0].time,
    limits,
    minutes: track.positions.map(position => Minute.new(position, limits)),
    holes: track.holes,
  }
}

pub fn Flight.time_at(self, minute: Int) -> Moment { @start + 1m * minute }
