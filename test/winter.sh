#!/bin/sh
# Runs the built program, $PROGRAM, through a whole northern winter: 180 days, from a mild fall down
# to about -40 degrees and back. The four checks are listed at the end.
set -eu

# Each checking awk program begins with this.
check='
  function check(holds, what) {
    if (!holds) { print "expected " what ": " $0 > "/dev/stderr"; exit 1 }
  }
'

write_winter() {
  awk 'BEGIN {
    pi = atan2(0, -1)
    for (hour = 0; hour <= 4320; hour++) {
      air = 8 - 36 * sin(pi * hour / 4320) + 8 * sin(hour / 23) + 4 * sin(pi * hour / 12)
      printf "%d:00 %.2f 75 %.1f\n", hour, air, 50 + 50 * sin(hour / 40)
    }
  }'
}

log_is_accurate_and_nearly_unbroken() {
  awk "$check"'
    $2 == "dew" { dew++; check($3 > 0, "dew above zero") }
    $2 == "frost" { frost++; check($3 < 0, "frost below zero") }
    $2 == "dew" || $2 == "frost" { check($5 + 0 >= 74.5 && $5 + 0 <= 75.5, "75% humidity") }
    $2 == "doubtful" { doubtful++; check($5 == "-", "no humidity") }
    $3 == "s:" {
      totals++
      check($2 == 4320 * 3600 && $4 + $6 + $8 + $10 == $2, "every second once")
      check($4 > 0.98 * $2 && $10 == 0, "98% of the time measuring, and no fault")
    }
    $3 == "gaps:" { totals++; check($7 < 600, "no cleaning gap of 10 minutes") }

    END { check(dew && frost && doubtful && totals == 2, "each label, and a summary") }
  ' log
}

series_adds_up_to_the_log() {
  "$PROGRAM" winter --csv "$1" > series

  awk -F , -v period="$1" "$check"'
    NR > 1 {
      split($1, clock, ":")
      check(clock[1] * 3600 + clock[2] * 60 + clock[3] == (NR - 2) * period, "the next period")
      check($9 + $10 + $11 + $12 + $13 + $14 == period, "every second once")
      check(($8 == "ok") == (2 * ($9 + $10) >= period), "ok just when half is good")
      if ($8 == "ok") check($6 >= 74.5 && $6 <= 75.5, "75% humidity")
      else check($3 $4 $5 $6 $7 == "", "no humidity")
      for (column = 9; column <= 14; column++) sum[column] += $column
    }

    END {
      printf "# %d s: %d measuring, %d settling, %d cleaning, %d fault\n",
        (NR - 1) * period, sum[9] + sum[10] + sum[11], sum[12], sum[13], sum[14]
      printf "# measuring: %d s dew, %d s frost, %d s doubtful\n", sum[9], sum[10], sum[11]
    }
  ' series > totals

  tail -n 3 log | head -n 2 | diff - totals
}

# The last day's bakes are as punctual as the first's, and no others are needed.
every_bake_is_on_the_clock() {
  "$PROGRAM" winter --bake-every "$1" --every 3600 > clocked

  awk -v interval="$1" "$check"'
    $2 == "cleaning" && $1 != "#" {
      check($1 == bakes++ * interval / 3600 ":00:00", "the next time on the clock")
    }
    $2 == "dew" || $2 == "frost" { check($5 + 0 >= 74.5 && $5 + 0 <= 75.5, "75% humidity") }
    $3 == "s:" { totals++; check($10 == 0, "no fault") }
    $3 == "gaps:" { totals++; check($7 < 600, "no cleaning gap of 10 minutes") }

    END { check(bakes == 4320 * 3600 / interval && totals == 2, "every bake, and a summary") }
  ' clocked
}

# A winter that starts just before a time passes that one over, and keeps all the others.
late_start_loses_one_time() {
  { echo "23:31 8 75 50"; tail -n +25 winter; } > late
  "$PROGRAM" late --bake-every "$1" --every 3600 > clocked

  awk -v hours="$(($1 / 3600))" "$check"'
    $2 == "cleaning" && $1 ~ /:00:00$/ && $1 % hours == 0 { kept++ }

    END {
      times = (4320 - 24) / hours - 1
      check(kept == times, times " times to be kept, not " kept)
    }
  ' clocked
}

write_winter > winter
"$PROGRAM" winter > log

log_is_accurate_and_nearly_unbroken
for period in 60 86400; do series_adds_up_to_the_log "$period"; done
for interval in 3600 10800 14400; do every_bake_is_on_the_clock "$interval"; done
for interval in 14400 86400; do late_start_loses_one_time "$interval"; done
