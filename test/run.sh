#!/bin/sh
# Runs the built program, $PROGRAM, on simulated drives. It starts in an empty folder.
set -eu
here=$(dirname "$0")

# Runs the program on plan.csv and drive.csv, saves its report, and checks its exit code. Any more
# arguments are options.
expect_exit() {
  expected=$1
  shift
  code=0
  "$PROGRAM" plan.csv drive.csv "$@" > report || code=$?
  [ "$code" = "$expected" ] || { echo "expected exit code $expected, but got $code"; cat report; exit 1; }
}

expect_text() {
  grep -qF -- "$1" report || { echo "expected '$1' in:"; cat report; exit 1; }
}

drive() { awk "$@" -f "$here/drive.awk" > drive.csv; }

# The example's tower, once its cables are exchanged and its antenna is turned back.
cp "$here/../examples/plan.csv" plan.csv
high_band="1800:201:350 1800:202:110 1800:203:230"
drive -v stops=200 -v signals="800:101:350 800:102:110 800:103:230 $high_band"
expect_exit 0

# A swap, from a drive that misses the north.
swapped="800:101:110 800:102:350 800:103:230 $high_band"
drive -v stops=200 -v start=20 -v span=300 -v signals="$swapped"
expect_exit 3
expect_text "Don't exchange yet"
expect_text "from 330° clockwise to 10°"

# About a million readings.
drive -v stops=180000 -v signals="$swapped"
expect_exit 1
expect_text "1. Exchange the band 800 cables at antennas A and B."

# A ring of three, through two wide antennas that a short drive can't tell apart.
printf '%s\n' band,signal,antenna,azimuth,latitude,longitude \
  800,101,A,0,52,5 800,102,B,30,52,5 800,103,C,180,52,5 > plan.csv
drive -v stops=86 -v width=90 -v signals="800:101:30 800:102:180 800:103:0"
expect_exit 1
expect_text "Don't exchange yet: the cables at antennas B and C may be crossed, but another"

# Twelve narrow sectors have 479 million arrangements. The first and the eighth are crossed.
echo band,signal,antenna,azimuth,latitude,longitude > plan.csv
signals="3500:0:210 3500:7:0"
for n in 0 1 2 3 4 5 6 7 8 9 10 11; do
  echo "3500,$n,S$n,$((n * 30)),52,5" >> plan.csv
  case $n in 0 | 7) ;; *) signals="$signals 3500:$n:$((n * 30))" ;; esac
done
drive -v stops=1000 -v width=25 -v signals="$signals"
expect_exit 1
expect_text "1. Exchange the band 3500 cables at antennas S0 and S7."
[ "$(grep -c 'as planned' report)" = 10 ] || { cat report; exit 1; }

# Three sectors of four ports, of which two are crossed, from about a million readings.
cat > plan.csv <<PLAN
band,signal,ports,antenna,azimuth,latitude,longitude
800,101,0 1 2 3,A,0,52,5
800,102,0 1 2 3,B,120,52,5
800,103,0 1 2 3,C,240,52,5
PLAN
signals="800:101,0:0 800:101,1:0 800:101,2:240 800:101,3:0"
signals="$signals 800:102,0:120 800:102,1:120 800:102,2:120 800:102,3:120"
signals="$signals 800:103,0:240 800:103,1:0 800:103,2:240 800:103,3:240"
drive -v stops=100000 -v ports=1 -v signals="$signals"
expect_exit 1
expect_text "1. Exchange the band 800 cables at radio ports 101/2 and 103/1."
[ "$(grep -c 'as planned' report)" = 10 ] || { cat report; exit 1; }

# The same drive, judged without the two crossed ports. The rest are right, but the tower can't pass.
expect_exit 3 --ports "0 3"
expect_text "Left out by --ports: 101/1, 101/2, 102/1, 102/2, 103/1 and 103/2."
expect_text "of ports that --ports doesn't name."
[ "$(grep -c ' as planned$' report)" = 6 ] || { cat report; exit 1; }
