time,latitude,longitude,altitude_m
2027-12-20T03:00:00Z,-77.86,167.20,38400
2027-12-20T09:00:00Z,-77.53,159.70,37580
2027-12-20T15:00:00Z,-77.21,152.20,36620
2027-12-20T21:00:00Z,-76.93,144.70,37190
2027-12-21T03:00:00Z,-76.69,137.20,38300
2027-12-21T09:00:00Z,-76.51,129.70,38020
2027-12-21T15:00:00Z,-76.40,122.20,36840
2027-12-21T21:00:00Z,-76.37,114.70,36810
2027-12-22T03:00:00Z,-76.41,107.20,37980
2027-12-22T09:00:00Z,-76.54,99.70,38320
2027-12-22T15:00:00Z,-76.74,92.20,37230
2027-12-22T21:00:00Z,-77.02,84.70,36610
2027-12-23T03:00:00Z,-77.37,77.20,37530
2027-12-23T09:00:00Z,-77.77,69.70,38400
2027-12-23T15:00:00Z,-78.21,62.20,37700
2027-12-23T21:00:00Z,-78.68,54.70,36660
2027-12-24T03:00:00Z,-79.16,47.20,37080
2027-12-24T09:00:00Z,-79.63,39.70,38230
2027-12-24T15:00:00Z,-80.09,32.20,38110
2027-12-24T21:00:00Z,-80.50,24.70,36930
2027-12-25T03:00:00Z,-80.86,17.20,36740
2027-12-25T09:00:00Z,-81.16,9.70,37880
2027-12-25T15:00:00Z,-81.38,2.20,38360
2027-12-25T21:00:00Z,-81.51,-5.30,37350
2027-12-26T03:00:00Z,-81.56,-12.80,36600
2027-12-26T09:00:00Z,-81.51,-20.30,37420
2027-12-26T15:00:00Z,-81.38,-27.80,38380
2027-12-26T21:00:00Z,-81.16,-35.30,37810
2027-12-27T03:00:00Z,-80.86,-42.80,36700
2027-12-27T09:00:00Z,-80.50,-50.30,36980
2027-12-27T15:00:00Z,-80.09,-57.80,38160
2027-12-27T21:00:00Z,-79.63,-65.30,38190
2027-12-28T03:00:00Z,-79.16,-72.80,37020
2027-12-28T09:00:00Z,-78.68,-80.30,36680
2027-12-28T15:00:00Z,-78.21,-87.80,37770
2027-12-28T21:00:00Z,-77.77,-95.30,38390
2027-12-29T03:00:00Z,-77.37,-102.80,37470
2027-12-29T09:00:00Z,-77.02,-110.30,36600
2027-12-29T15:00:00Z,-76.74,-117.80,37300
2027-12-29T21:00:00Z,-76.54,-125.30,38340
2027-12-30T03:00:00Z,-76.41,-132.80,37920
2027-12-30T09:00:00Z,-76.37,-140.30,36770
2027-12-30T15:00:00Z,-76.40,-147.80,36890
2027-12-30T21:00:00Z,-76.51,-155.30,38070
2027-12-31T03:00:00Z,-76.69,-162.80,38260
2027-12-31T09:00:00Z,-76.93,-170.30,37120
2027-12-31T15:00:00Z,-77.21,-177.80,36640
2027-12-31T21:00:00Z,-77.53,174.70,37650
2028-01-01T03:00:00Z,-77.86,167.20,38400
