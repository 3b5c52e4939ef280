{
  "min_elevation_deg": 20,
  "max_elevation_deg": 55,
  "min_sun_angle_deg": 45,
  "max_sun_elevation_deg": -12,
  "min_altitude_m": 30000,
  "min_sun_azimuth_deg": 90,
  "max_sun_azimuth_deg": 270,
  "min_moon_angle_deg": 30
}
