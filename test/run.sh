#!/bin/sh
# Runs the built program, $PROGRAM, through a whole northern winter: 180 days, from a mild fall down
# to about -40 degrees and back.
set -eu

awk 'BEGIN {
  pi = atan2(0, -1)
  for (hour = 0; hour <= 4320; hour++) {
    air = 8 - 36 * sin(pi * hour / 4320) + 8 * sin(hour / 23) + 4 * sin(pi * hour / 12)
    printf "%d:00 %.2f 75 %.1f\n", hour, air, 50 + 50 * sin(hour / 40)
  }
}' > winter

"$PROGRAM" winter > out

awk '
  function check(holds, what) { if (!holds) { print "expected " what ": " $0; failed = 1; exit } }

  $2 == "dew" { dew++; check($3 > 0, "dew above zero") }
  $2 == "frost" { frost++; check($3 < 0, "frost below zero") }
  $2 == "dew" || $2 == "frost" { check($5 + 0 >= 74.5 && $5 + 0 <= 75.5, "75% humidity") }
  $2 == "doubtful" { doubtful++; check($5 == "-", "no humidity") }
  $3 == "s:" {
    totals++
    check($2 == 4320 * 3600 && $4 + $6 + $8 + $10 == $2, "every second once")
    check($4 > 0.98 * $2 && $10 == 0, "98% of the time measuring, and no fault")
  }
  $3 == "gaps:" { totals++; check($7 < 600, "no cleaning gap of 10 minutes") }

  END { exit failed || !(dew && frost && doubtful && totals == 2) }
' out

# The same winter as a series, in the shortest periods and the longest.
for period in 60 86400; do
  "$PROGRAM" winter --csv "$period" > series

  awk -F , -v period="$period" '
    function check(holds, what) { if (!holds) { print "expected " what ": " $0; exit 1 } }

    NR > 1 {
      split($1, clock, ":")
      check(clock[1] * 3600 + clock[2] * 60 + clock[3] == (NR - 2) * period, "the next period")
      check($9 + $10 + $11 + $12 + $13 + $14 == period, "every second once")
      check(($8 == "ok") == (2 * ($9 + $10) >= period), "ok just when half is good")
      if ($8 == "ok") check($6 >= 74.5 && $6 <= 75.5, "75% humidity")
      else check($3 $4 $5 $6 $7 == "", "no humidity")
      for (column = 9; column <= 14; column++) sum[column] += $column
    }

    END {
      printf "# %d s: %d measuring, %d settling, %d cleaning, %d fault\n",
        (NR - 1) * period, sum[9] + sum[10] + sum[11], sum[12], sum[13], sum[14]
      printf "# measuring: %d s dew, %d s frost, %d s doubtful\n", sum[9], sum[10], sum[11]
    }
  ' series > totals || { cat totals; exit 1; }

  tail -n 3 out | head -n 2 | diff - totals
done

# With bakes on the clock, the last day's are as punctual as the first's, and no others are needed.
for interval in 3600 10800 14400; do
  "$PROGRAM" winter --bake-every "$interval" --every 3600 > out

  awk -v interval="$interval" '
    function check(holds, what) { if (!holds) { print "expected " what ": " $0; failed = 1; exit } }

    $2 == "cleaning" && $1 != "#" {
      check($1 == bakes++ * interval / 3600 ":00:00", "the next time on the clock")
    }
    $2 == "dew" || $2 == "frost" { check($5 + 0 >= 74.5 && $5 + 0 <= 75.5, "75% humidity") }
    $3 == "s:" { totals++; check($10 == 0, "no fault") }
    $3 == "gaps:" { totals++; check($7 < 600, "no cleaning gap of 10 minutes") }

    END { exit failed || !(bakes == 4320 * 3600 / interval && totals == 2) }
  ' out
done

# A winter that starts just before a time passes that one over, and keeps all the others.
{ echo "23:31 8 75 50"; tail -n +25 winter; } > late
for interval in 14400 86400; do
  "$PROGRAM" late --bake-every "$interval" --every 3600 > out

  awk -v hours="$((interval / 3600))" '
    $2 == "cleaning" && $1 ~ /:00:00$/ && $1 % hours == 0 { kept++ }

    END {
      times = (4320 - 24) / hours - 1
      if (kept != times) { print "expected " times " times to be kept, not " kept; exit 1 }
    }
  ' out
done
