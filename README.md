# Chilled mirror hygrometer

Cools a simulated mirror until mist dims a reflected beam, and holds that film steady to measure the air's humidity. Below freezing the film may be water or ice, which give different answers, so the instrument plunges below -40 °C to be sure that it's ice. Every four hours it bakes off the dirt, or sooner if the film has grown too thick to thin. `--bake-every` keeps the bakes to the clock.

    stet build -o tmp/hygrometer
    tmp/hygrometer examples/cold-snap.txt --every 7200

```text
#     time  what      mirror_c   vapor_pa  humidity
   0:00:00  cleaning
   0:00:12  settling
   0:02:04  measuring
   0:02:04  dew          2.772    745.511     92.0%
   2:02:04  dew          0.262    622.908     90.7%
   2:09:41  doubtful     0.098          -         -
   3:02:29  settling
   3:08:36  measuring
   3:08:36  frost       -0.995    562.929     89.9%
...
# 172800 s: 167947 measuring, 2054 settling, 669 cleaning, 2130 fault
# measuring: 15490 s dew, 148593 s frost, 3864 s doubtful
# cleaning gaps: 16, the longest 214 s
```

A line is either a change of state or a reading. Readings are printed once a minute unless `--every` gives other seconds. `--trace` prints each second's temperature, beam and drive instead, beside what the film really is. `--seed` changes the noise. The exit code is 1 for a mistake in the weather, 2 for a wrong option or an unreadable file, and 3 if output was lost.

**Readings thin out below a frost point of about -58 °C,** and end at -60 °C. In still air, it measures for about 88% of the time at -58 °C, 56% at -59 °C and 33% at -59.5 °C, where an hourly row seldom has a humidity. Below about -54 °C the film takes over 10 minutes to form after a bake, which is settling and counts in the cleaning gap. Within about 0.05 °C of -60 °C, noise carries the mirror in and out of range, and it may be settling for hours with neither a reading nor a fault. The worst dirt moves that edge to about -60.3 °C.

**Long settling doesn't become a fault,** there or with a dead cooler in fog. The latter can mean four hours without a reading, until the next bake fails.

**A thaw can have no humidity at all.** With a dew point between about -1 and 0.1 °C, the film is too cold to be surely water and too warm to be frozen and kept as ice, so it can be `doubtful` for as long as that weather lasts. Air at 0.5 °C and 94% is doubtful all day. A winter's mean leaves such weather out.

## Bakes on the clock
Left alone, the bakes drift by about three minutes a day. With `--bake-every SECONDS`, one begins at each multiple of SECONDS from 0:00, wherever the weather begins. SECONDS is a whole number from 3600 to 86400 that divides 86400. It works with the log, `--trace` and `--csv`.

    tmp/hygrometer examples/cold-snap.txt --bake-every 10800 | grep ' cleaning$'

```text
   0:00:00  cleaning
   3:00:00  cleaning
   6:00:00  cleaning
...
```

- It's an ordinary bake, and begins in that very second, whether the instrument is measuring, settling or `out_of_reach`.
- The time is passed over, and not made up, if a bake is under way or the last one finished less than 30 minutes before. A bake finishes when the log shows `settling`. It's also passed over in the faults `no_thermometer`, `dark_beam` and `bake_failed`.
- The run still starts with a bake, those faults still end with one, and a film that won't thin is still baked off early.
- **A bake still comes four hours after the last one finished,** since older dirt could pass for a film. With 10800 or less, the clock always comes first. Above 14400, there are such bakes between the clock's times. With 14400, there's one after a time has been passed over.
- **If that bake would be due less than an hour before one of the clock's times, it begins exactly an hour before that time instead,** so that the time isn't passed over. With 14400, a run that starts at 3:31 passes over 4:00, and bakes at 7:00, 8:00, 12:00 and so on. A bake that's due at the time itself, or an hour or more before it, isn't moved. The moved bake is an ordinary one, which begins in that very second, whether the instrument is measuring, settling or `out_of_reach`.

## A regular series
`--csv SECONDS` prints a header and one row for each period, in place of the log and its summary. SECONDS is a whole number from 60 to 86400 that divides 86400. It can't be used with `--every` or `--trace`.

    tmp/hygrometer examples/cold-snap.txt --csv 3600

```text
start,air_c,vapor_pa,dew_point_c,frost_point_c,humidity,humidity_ice,flag,dew_s,frost_s,doubtful_s,settling_s,cleaning_s,fault_s
0:00:00,3.42,714.360,2.17,,91.7,,ok,3476,0,0,112,12,0
1:00:00,2.25,653.956,0.94,,91.0,,ok,3600,0,0,0,0,0
2:00:00,1.08,,,,,,doubtful,581,0,3019,0,0,0
3:00:00,-0.08,541.317,-1.66,-1.47,89.6,,ok,0,3084,149,367,0,0
...
```

Periods start at multiples of SECONDS from 0:00, and include their start but not their end. Each one that has any of the run gets a row. A good second is one with a `dew` or `frost` reading. **A humidity mean covers only the good seconds,** each with equal weight, so it says nothing of the rest of the period.

| Column | Holds |
|-|-|
| `start` | `H:MM:SS`, where the hours go on past 24 |
| `air_c` | the mean of the air's thermometer over all the run's seconds in the period, good or not |
| `vapor_pa` | the mean of the pressures that `--every 1` would print |
| `dew_point_c` | where water is in balance with `vapor_pa`, whatever the film was |
| `frost_point_c` | the same for ice, and empty unless `vapor_pa` is under 611.2 |
| `humidity` | the mean of the percents that `--every 1` would print, which are relative to water. It isn't capped, so it can be over 100, even in a row that's `ok`. In deep cold, dirt pushes it upward: saturated air at -62 °C gives up to 102.7 with the worst dirt |
| `humidity_ice` | the mean percent of saturation over ice, at each second's air temperature. It may be over 100, and is empty unless the air was below 0 °C in every good second |
| `flag` | `ok`, or why the five humidity columns are empty |
| `dew_s`, `frost_s`, `doubtful_s`, `settling_s`, `cleaning_s`, `fault_s` | the seconds with each label or state. Each column adds up to the log's summary |

The flag is `ok` if good seconds make up at least 50% of the whole period, even where the run covers only part of it. `--cover PERCENT` sets another share, from 1 to 100, and needs `--csv`. Otherwise the flag says what took the most seconds: `partial` (before or after the run), `fault`, `cleaning`, `doubtful` or `settling`. A tie goes to the first of those. Halves round away from zero.

## The weather
It comes from a file or standard input, with at least two rows in order of time. `#` starts a comment. The numbers change evenly between rows, and the run lasts from the first row to the last.

| Column | Holds |
|-|-|
| time | `H:MM` or `H:MM:SS`, where the hours go on past 24 |
| air | -70 to 50 °C |
| humidity | 0 to 100%, relative to water even below freezing, as in the output |
| dirt | 0 to 100% of the beam lost in a day |
| mishap (optional) | `beam_blocked`, `cooler_dead` or `thermometer_dead`, until the next row |

## The code
src/firmware is the instrument, starting from controller.stet. It runs in fixed point, and sees only two thermometers, the beam and the clock's chimes. src/mirror.stet simulates the hardware, and src/station.stet joins the two and keeps the clock. src/series.stet cuts a run into periods for `--csv`.

## What's proved
For any signals at all from the sensors and the clock:
- A reading is published only if, for the last 60 seconds, the film was within 2% of its target and the mirror stayed within a span of 0.1 °C. The mirror is then no colder than -60 °C, and the air has moved by at most 0.01 °C in each of the last 10 seconds.
- The film is measured against the dry beam, which is the bare mirror's reflection, so any dirt since the last bake counts as film. The dry beam is taken at the end of each finished bake and at no other time. The mirror has then been at least 75 °C, with a level beam, for 5 seconds.
- A reading is published only if a bake finished at least a minute and less than four hours before, and it uses that bake's dry beam. Since that bake, the mirror's thermometer has worked, the beam has never been dark, and no other bake has begun.
- A reading is labeled dew just when the film has been above 0.1 °C for 30 seconds. It's labeled frost just when the film spent 3 seconds below -40 °C, and has stayed below -0.1 °C and at least half its target ever since. Any other reading is labeled doubtful, and has no humidity.
- A reading's vapor pressure is looked up at that second's mirror temperature, in the table for water if it's dew and for ice if it's frost. Its percent is that pressure's share of saturation over water in that second's air, to the nearest tenth.
- When the clock calls for a bake, one begins in that second, unless the time is passed over as above. A time that's passed over changes nothing, then or later.
- When the clock gives an hour's notice, a bake begins in that second if the four-hour bake would be due within that hour, unless a bake is under way or a fault other than `out_of_reach` is on or starting. Any other notice changes nothing.
- Cleaning never goes on for more than 90 seconds in a row. That doesn't include the settling after it.
- The firmware turns the cooler off whenever the mirror's thermometer is out, and in every fault but `out_of_reach`.
- The firmware never overflows, panics or allocates.

For any run that reaches the end of its history:
- Every second is counted once, as the firmware gave it: measuring, settling, cleaning or fault. Those counts add up to the history's length. Each second of measuring is also counted under its label.
- Every second is passed on for output once, in order, with its own time and just what the firmware gave.
- With `--bake-every`, the clock calls for a bake at each multiple of SECONDS from 0:00, and at no other time. It gives notice just an hour before each, unless that's a multiple too. Without the option, the clock does neither.
- Whenever a four-hour bake is due, the clock's next time is that very second or at least 59 minutes away. So one that works either begins on the clock, or finishes too early to pass that time over.

For the seconds that are handed to a `--csv` series:
- Each goes to exactly one period, the one that its time is in, and to the count for its label or state. No period is skipped or repeated.
- A period has a humidity, and the flag `ok`, just when its dew and frost seconds make up the cover's share of its whole length. Any other flag names what took the most seconds, with ties in the order above.
- A period's pressure and percent are the rounded means of its own dew and frost readings, and its air temperature is the rounded mean of all its seconds. It has a percent over ice just when it has a humidity and the air was below 0 °C in each of those readings.

The proofs leave out three things:
- **That a reading ever comes.** They say when one may be published, and put no limit on settling.
- **That it's accurate.** They go by what the sensors say, and don't cover what's really on the mirror or what's in the vapor tables.
- **The way in and out.** Handing the options to the run, its seconds to the log or the series, and the results to the printed text is only tested.

## What's only tested
- That readings come at all. In a 180-day winter, which takes a few seconds to run, the instrument measures over 98% of the time. The gap from the start of a bake to the next reading is usually about 3 minutes there, and always under 10. Whatever came before, an hour of still weather with sound hardware gives a reading, with any dirt and any `--bake-every`, if the dew or frost point is at least -58 °C and within 25 °C of the air.
- That a sound instrument reports no fault in still weather, if the frost point is at least -59 °C and within 25 °C of the air.
- That air that's too dry, or a cooler that dies before the film has formed, gives `out_of_reach` within 30 minutes of the bake's end. After a reading, it takes 10 minutes out of control. A dead cooler can go unnoticed until the next bake if the air happens to hold the film in balance, as fog does. A bake on the clock starts these waits again.
- That with `--bake-every` there are no bakes but those described above, and that readings are as accurate, still weather has no fault, and an hour of it gives a reading. In the 180-day winter, with 3600, 10800 or 14400, every bake is on the clock. If it starts at 23:31, with 14400 or 86400, only the first time is passed over.
- That lost ice is frozen again at once, and that a freeze that was given up waits 30 minutes.
- That the simulated mirror is really dry and clean when a bake finishes, and that four hours of the worst dirt can't pass for a film.
- That labels match the simulated film, and that the vapor pressure is within 1% plus 0.05 Pa of the air's. The percent has the same accuracy before it's rounded. After a sudden change, either may be up to 10 seconds out of date. The tests' weather has rows as close as a second apart, and one test searches for the worst.
- That the vapor tables follow the Magnus formulas, which is tried at every temperature that the thermometers can give.
- That a reading waits for the mirror to follow its setpoint and for the film to be in balance, when a freeze or an early bake is forced, and when a fault starts, ends or is retried.
- A row's dew point, frost point and percent over ice. Whole rows are compared with a slow model in drawn weather, and their counts with the log's summary, there and in the 180-day winter.
- Reading the weather, the simulation, the count and length of cleaning gaps, and the printing.
