time,latitude,longitude,altitude_m
2027-04-16T00:00:00Z,-44.7,169.2,400
2027-04-16T03:00:00Z,-44.5,171,33500
2027-04-18T00:00:00Z,-45,-135,33500
