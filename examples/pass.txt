# A pass that rises in the north and crosses the zenith, in degrees.
# time   azimuth elevation
12:00:00   2.0    1.0
12:00:30   2.0    3.0
12:03:00   2.0   17.5
12:06:00   2.0   90.0
12:09:00 182.0   17.5
