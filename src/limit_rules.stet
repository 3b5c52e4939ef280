// Proves that a minute is judged by the optional limits as the team wrote them, that no limit can
// help a target, and that the totals say what a limit costs it. Nothing here runs.
import ./astronomy
import ./causes { Cause, Causes }
import ./flight { Flight }
import ./limits { Limits }
import ./minute { Minute }
import ./sphere { Direction, angle_between, bearing, cos, sin }
import ./totals { Totals }
import ./track { Position, Track }

pub proof fn optional_limits_are_applied(position: Position, limits: Limits, target: Direction) {
  spec causes = Minute(position, limits).causes(target)
  spec zenith = astronomy.zenith(position.place, position.time)
  spec sun = astronomy.sun(position.time)
  spec moon = astronomy.moon_from(position.place, position.altitude_m, position.time)
  spec edge = astronomy.horizon_elevation(position.altitude_m)

  claim causes.daylight
    == (limits.max_sun_elevation_deg is some(highest)
      and not (90.0 - angle_between(sun, zenith) <= highest))

  claim causes.below_float
    == (limits.min_altitude_m is some(lowest) and not (position.altitude_m + 1e-9 >= lowest))

  claim causes.unshaded
    == (limits.min_sun_azimuth_deg is some(from)
      and limits.max_sun_azimuth_deg is some(to)
      and 90.0 - angle_between(sun, zenith) > edge
      and not (bearing(target, sun, zenith) is some(right)
        and (from <= right <= to or from <= right + 360.0 <= to)))

  claim causes.near_moon
    == (limits.min_moon_angle_deg is some(least)
      and 90.0 - angle_between(moon, zenith) > edge
      and not (target.dot(moon) <= cos(least)))

  // So one that's left out blocks nothing.
  claim every cause: Cause {
    if causes.has(cause) { limits.is_set(cause) }
  }
}

// `strict` has each limit that `loose` has, at least as tight. The prover doesn't know that a wider
// angle has a smaller cosine, so the first three only stay the same here, and the Moon's is
// compared by its cosine.
spec fn is_as_strict(strict: Limits, loose: Limits) -> Bool {
  identical(strict.min_elevation_deg, loose.min_elevation_deg)
    and identical(strict.max_elevation_deg, loose.max_elevation_deg)
    and identical(strict.min_sun_angle_deg, loose.min_sun_angle_deg)
    and (if loose.max_sun_elevation_deg is some(was) {
      strict.max_sun_elevation_deg is some(now) and now <= was
    })
    and (if loose.min_altitude_m is some(was) { strict.min_altitude_m is some(now) and now >= was })
    and (if loose.min_sun_azimuth_deg is some(was) {
      strict.min_sun_azimuth_deg is some(now) and now >= was
    })
    and (if loose.max_sun_azimuth_deg is some(was) {
      strict.max_sun_azimuth_deg is some(now) and now <= was
    })
    and (if loose.min_moon_angle_deg is some(was) {
      strict.min_moon_angle_deg is some(now) and cos(now) <= cos(was)
    })
}

// Setting or tightening an optional limit never makes a minute usable.
pub proof fn no_limit_helps(position: Position, strict: Limits, loose: Limits, target: Direction) {
  require is_as_strict(strict, loose)

  claim if Minute(position, strict).is_usable(target) { Minute(position, loose).is_usable(target) }
}

// The three that a file has to have can't be left out.
spec fn without(limits: Limits, cause: Cause) -> Limits? {
  match cause {
    :too_low | :behind_balloon | :near_sun => none
    :daylight => Limits { ..limits, max_sun_elevation_deg: none }
    :below_float => Limits { ..limits, min_altitude_m: none }
    :unshaded => Limits { ..limits, min_sun_azimuth_deg: none, max_sun_azimuth_deg: none }
    :near_moon => Limits { ..limits, min_moon_angle_deg: none }
  }
}

// The time that a limit alone blocks is exactly what the target gains if it's left out.
pub proof fn alone_is_the_gain(
  track: Track,
  limits: Limits,
  cause: Cause,
  fewer: Limits,
  target: Direction,
) {
  require track.positions.size > 0, identical(without(limits, cause), fewer)

  spec before = Totals(Flight(track, limits).minutes, target)
  spec after = Totals(Flight(track, fewer).minutes, target)
  claim after.usable == before.usable + before.blocked_by(cause).alone

  spec (minutes, freed) = (Flight(track, limits).minutes, Flight(track, fewer).minutes)
  prove every at, position in track.positions {
    is_gained(minutes[at], freed[at], cause, target)
  } by {
    minute_is_gained(position, limits, cause, fewer, target)
  }

  gains_add_up(minutes, freed, cause, target)
}

// `freed` is usable just if `minute` is, or is blocked by this cause alone.
spec fn is_gained(minute: Minute, freed: Minute, cause: Cause, target: Direction) -> Bool {
  opaque
  Int(freed.is_usable(target))
    == Int(minute.is_usable(target)) + Int(minute.causes(target) == Causes.only(cause))
}

proof fn minute_is_gained(
  position: Position,
  limits: Limits,
  cause: Cause,
  fewer: Limits,
  target: Direction,
) {
  require identical(without(limits, cause), fewer)

  claim is_gained(Minute(position, limits), Minute(position, fewer), cause, target)
}

proof fn gains_add_up(minutes: [Minute], freed: [Minute], cause: Cause, target: Direction) {
  require minutes.size == freed.size
  require every at in 0..minutes.size { is_gained(minutes[at], freed[at], cause, target) }

  claim freed.count(minute => minute.is_usable(target))
    == minutes.count(minute => minute.is_usable(target))
      + minutes.count(minute => minute.causes(target) == Causes.only(cause))

  if minutes.is_empty() { return }
  last = minutes.size - 1
  gains_add_up(minutes[..last], freed[..last], cause, target)
  prove is_gained(minutes[last], freed[last], cause, target)
}
