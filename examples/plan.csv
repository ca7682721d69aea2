band,signal,antenna,azimuth,latitude,longitude
800,101,A,350,52.0,5.0
800,102,B,110,52.0,5.0
800,103,C,230,52.0,5.0
1800,201,A,350,52.0,5.0
1800,202,B,110,52.0,5.0
1800,203,C,230,52.0,5.0
