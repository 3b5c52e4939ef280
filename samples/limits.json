{
  "min_elevation_deg": 20,
  "max_elevation_deg": 55,
  "min_sun_angle_deg": 45
}
