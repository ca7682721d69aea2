# Writes the readings of a simulated drive, which spirals out from a tower at 52° N, 5° E.
#
#   awk -v stops=150 -v signals="800:101:0 800:102:120" -f drive.awk
#
# Each signal is band:name:direction, with the direction that it really has. The drive covers the
# bearings from `start` (0) for `span` (360) degrees, and the beams are `width` (65) degrees wide.
# A signal can have its own width, as in 800:101:0:90.
# With ports=1, each name is a signal's and a port's, as in 800:101,0:120.

# Park and Miller's generator, so that every awk makes the same drive.
function uniform() { seed = seed * 16807 % 2147483647; return seed / 2147483647 }
function normal() { return sqrt(-2 * log(uniform())) * cos(2 * pi * uniform()) }

BEGIN {
  pi = atan2(0, -1)
  seed = 20270108
  if (span == "") span = 360
  if (width == "") width = 65
  count = split(signals, list, " ")

  print "latitude,longitude,band,signal," (ports ? "port," : "") "dbm"
  for (stop = 0; stop < stops; stop++) {
    bearing = start + (2 * span * stop / stops) % span
    meters = 300 + 1500 * stop / stops + 200 * uniform()
    latitude = 52 + meters * cos(bearing * pi / 180) / 111195
    longitude = 5 + meters * sin(bearing * pi / 180) / 111195 / cos(52 * pi / 180)
    ahead = -65 - 15 * log(meters / 300) + 5 * normal()
    for (i = 1; i <= count; i++) {
      split(list[i], signal, ":")
      off = (bearing - signal[3] + 540) % 360 - 180
      loss = 12 * (off / (signal[4] ? signal[4] : width)) ^ 2
      dbm = ahead - (loss < 28 ? loss : 28) + 2.5 * normal()
      if (dbm > -120) printf "%.5f,%.5f,%s,%s,%.0f\n", latitude, longitude, signal[1], signal[2], dbm
    }
  }
}
