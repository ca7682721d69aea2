#!/bin/sh
# Checks that the built program, $PROGRAM, measures each direction to within its ± figure, or calls
# it unclear, on towers that have no strong signal on one side, and that the order of the plan's rows
# makes no difference. It starts in an empty folder.
set -eu
here=$(dirname "$0")
failed=0

# Prints what's found with this plan: the table's rows, the number of steps and the exit code.
table_and_steps() {
  code=0
  "$PROGRAM" "$1" drive.csv > report || code=$?
  case $code in 0 | 1 | 3) ;; *) exit 1 ;; esac
  grep '^10[1-9]  ' report | sort
  echo "$(grep -c Exchange report) steps, and exit code $code"
}

# Takes the planned azimuths, the real directions, the beamwidth and the number of stops, and then
# perhaps a pattern for the signals that are weak, and by how many dB.
try() {
  echo "$1" | awk '{ print "band,signal,antenna,azimuth,latitude,longitude"
    for (i = 1; i <= NF; i++) printf "800,%d,%c,%d,52,5\n", 100 + i, 64 + i, $i }' > plan.csv
  signals=$(echo "$2" | awk '{ for (i = 1; i <= NF; i++) printf "800:%d:%s ", 100 + i, $i }')
  awk -v signals="$signals" -v width="$3" -v stops="$4" -f "$here/drive.awk" |
    awk -F, -v OFS=, -v weak="${5-none}" -v db="${6-0}" '
      NR > 1 && $4 ~ weak { $5 -= db }
      NR == 1 || $4 !~ weak || $5 > -120' > drive.csv

  { head -n 1 plan.csv; tail -n +2 plan.csv | sort -r; } > backward.csv
  table_and_steps backward.csv > backward
  table_and_steps plan.csv > forward
  diff forward backward || { echo "the rows' order matters for: $*"; failed=1; }

  sed 's/°//g; s/±//' report | awk -v real="$2" '
    BEGIN { count = split(real, toward, " ") }
    $1 ~ /^10[1-9]$/ && $2 ~ /^[A-Z]$/ && $1 - 100 <= count {
      error = ($4 - toward[$1 - 100] + 540) % 360 - 180
      if ($4 == "unclear" || error * error <= $5 * $5) right++
    }
    END { exit right != count }' || { echo "wrong directions for: $*"; cat report; failed=1; }
}

try "0 120" "0 120" 65 200
try "0 120" "120 0" 65 1000
try "0 180" "120 180" 33 1000
try "0 120 240" "0 120" 65 200
try "0 60" "0 60" 33 1000
try "0 60" "0 60" 33 20000
try "30 70 110" "30 70 110" 33 1000
try "45 155" "45 155" 33 1000
try "0 120 240" "0 120 240" 65 1000 101 30
try "0 120 240" "0 120 240" 65 1000 101 33
try "0 120 240" "120 0 240" 65 1000 102 35
try "0 120 240" "0 120 240" 65 1000 102 32
try "0 120 240" "120 0 240" 65 1000 101 30
try "0 120 240" "120 0 240" 55 400 10 16

# The third antenna is so wide that it's as strong all round.
try "0 120 240" "0 120 240:9999" 65 1000 103 15
exit $failed
