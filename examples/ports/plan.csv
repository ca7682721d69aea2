band,signal,ports,antenna,azimuth,latitude,longitude
800,101,0 1,A,0,52.0,5.0
800,102,0 1,B,120,52.0,5.0
800,103,0 1,C,240,52.0,5.0
