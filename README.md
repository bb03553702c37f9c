# Chilled mirror hygrometer

This command simulates an instrument that measures the air's humidity through a northern winter. You give it a made-up weather history, and it prints the readings that the instrument would have given.

The instrument cools a mirror until mist dims a reflected beam, and holds that film steady. The mirror's temperature then gives the humidity. Below freezing the film may be water or ice, which give different answers, so the instrument plunges the mirror below -40 °C to be sure that it's ice. Every four hours it bakes the dirt off the mirror, or sooner if the film has grown too thick to thin.

## A first run
The weather is a text file. Each row gives a time, the air's temperature, its humidity in percent, and how fast dirt gathers. This one, examples/evening.txt, has the air cooling from 3 to -4 °C in five hours.

```text
# time  air  humidity  dirt
 18:00    3     92       5
 21:00   -1     88       5
 23:00   -4     85       5
```

Build the command, and run it with one reading an hour:

    stet build -o tmp/hygrometer
    tmp/hygrometer examples/evening.txt --every 3600

```text
#     time  what      mirror_c   vapor_pa  humidity
  18:00:00  cleaning
  18:00:12  settling
  18:02:05  measuring
  18:02:05  dew          1.773    694.369     91.9%
  19:02:05  dew          0.249    622.319     90.6%
  19:07:59  doubtful     0.098          -         -
  19:51:34  settling
  19:57:37  measuring
  19:57:37  frost       -1.016    561.953     89.4%
  20:57:37  frost       -2.358    502.458     88.1%
  21:57:37  frost       -3.865    442.515     86.6%
  22:00:12  cleaning
  22:00:42  settling
  22:03:05  measuring
  22:03:05  frost       -4.000    437.455     86.4%
# 18000 s: 17339 measuring, 619 settling, 42 cleaning, 0 fault
# measuring: 3954 s dew, 10770 s frost, 2615 s doubtful
# cleaning gaps: 2, the longest 173 s
```

Each line of this log is either a change of state or a reading. A reading has a label, the mirror's temperature in °C, the vapor pressure in pascals and the humidity. Here the film starts as dew, becomes doubtful near zero, and is then frozen and read as frost. The last three lines say where the seconds went. A cleaning gap runs from the start of a bake to the next reading or fault.

## The weather
The weather comes from a file or from standard input, and has at least two rows in order of time. `#` starts a comment. The numbers change evenly between rows, and the run lasts from the first row to the last. examples/cold-snap.txt is a longer history, with a mishap.

| Column | Holds |
|-|-|
| time | `H:MM` or `H:MM:SS`, where the hours go on past 24 |
| air | -70 to 50 °C |
| humidity | 0 to 100%, relative to water even below freezing, as in the output |
| dirt | 0 to 100% of the beam lost in a day |
| mishap (optional) | `beam_blocked`, `cooler_dead` or `thermometer_dead`, until the next row |

## States, labels and faults
Every second belongs to one of four states.

| State | Means |
|-|-|
| `cleaning` | The mirror is being baked. Every run starts with a bake. |
| `settling` | The film is forming or being frozen, or isn't steady enough to read. |
| `measuring` | The film is steady, and each second has a reading. |
| `fault` | Something keeps the instrument from measuring. |

A reading is labeled `dew` if the film is surely water, and `frost` if it's surely ice. Otherwise it's labeled `doubtful`, and has the mirror's temperature but no humidity.

| Fault | Means | Ends |
|-|-|-|
| `no_thermometer` | The mirror's thermometer gives no reading. | A bake begins as soon as the thermometer is back. |
| `dark_beam` | Almost no light comes back from the mirror, as when the beam is blocked. | A bake begins as soon as the beam is back, and one is also tried every 10 minutes. |
| `bake_failed` | In 90 seconds, a bake didn't get the mirror hot and its beam level, as with a dead cooler. | Another bake is tried after 10 minutes. |
| `out_of_reach` | The mirror has stayed off the temperature that the film needs, or below -60 °C, usually for 10 minutes, as with very dry air or a dead cooler. | It ends when the mirror is back under control, or when a freeze or a bake begins. |

The first three faults turn the cooler off. In `out_of_reach`, it keeps trying.

## Options
| Option | What it does |
|-|-|
| `--every SECONDS` | It prints a reading this often, in place of once a minute. The first reading after a break, or with a new label, is always printed at once. |
| `--trace` | It prints each second's temperature, beam and drive in place of the readings, beside what the film really is. |
| `--csv SECONDS` | It prints [a regular series](#a-regular-series) in place of the log and its summary. SECONDS is a whole number from 60 to 86400 that divides 86400. It can't be used with `--every` or `--trace`. |
| `--cover PERCENT` | It sets the share of a period that needs dew or frost readings for its row to have a humidity. That's from 1 to 100, and 50 by default. It needs `--csv`. |
| `--bake-every SECONDS` | It keeps the [bakes on the clock](#bakes-on-the-clock). SECONDS is a whole number from 3600 to 86400 that divides 86400. It works with the log, `--trace` and `--csv`. |
| `--seed N` | It changes the sensors' noise, and when supercooled water freezes. The default is 1. |

The exit code is 1 for a mistake in the weather, 2 for a wrong option or an unreadable file, and 3 if output was lost. A fault is part of the result, so the command still exits with 0.

## Limits to know before you use the readings
**Readings thin out below a frost point of about -58 °C,** and end at -60 °C. In still air, it measures for about 88% of the time at -58 °C, 56% at -59 °C and 33% at -59.5 °C, where an hourly row seldom has a humidity. Below about -54 °C the film takes over 10 minutes to form after a bake, which is settling and counts in the cleaning gap. Within about 0.05 °C of -60 °C, noise carries the mirror in and out of range, and it may be settling for hours with neither a reading nor a fault. The worst dirt moves that edge to about -60.3 °C.

**Long settling doesn't become a fault,** there or with a dead cooler in fog. The latter can mean four hours without a reading, until the next bake fails.

**A thaw can have no humidity at all.** With a dew point between about -1 and 0.1 °C, the film is too cold to be surely water and too warm to be frozen and kept as ice, so it can be `doubtful` for as long as that weather lasts. Air at 0.5 °C and 94% is doubtful all day. A winter's mean leaves such weather out.

**The humidity isn't capped,** so it can be over 100, even in a `--csv` row that's `ok`. In deep cold, dirt pushes it upward: saturated air at -62 °C gives up to 102.7 with the worst dirt.

## A regular series
With `--csv SECONDS`, the command prints a header and one row for each period of that length.

    tmp/hygrometer examples/cold-snap.txt --csv 3600

```text
start,air_c,vapor_pa,dew_point_c,frost_point_c,humidity,humidity_ice,flag,dew_s,frost_s,doubtful_s,settling_s,cleaning_s,fault_s
0:00:00,3.42,714.360,2.17,,91.7,,ok,3476,0,0,112,12,0
1:00:00,2.25,653.956,0.94,,91.0,,ok,3600,0,0,0,0,0
2:00:00,1.08,,,,,,doubtful,581,0,3019,0,0,0
3:00:00,-0.08,541.317,-1.66,-1.47,89.6,,ok,0,3084,149,367,0,0
...
```

Periods start at multiples of SECONDS from 0:00, and include their start but not their end. Each one that has any of the run gets a row. A good second is one with a `dew` or `frost` reading. **A humidity mean covers only the good seconds,** each with equal weight, so it says nothing of the rest of the period.

| Column | Holds |
|-|-|
| `start` | `H:MM:SS`, where the hours go on past 24 |
| `air_c` | the mean of the air's thermometer over all the run's seconds in the period, good or not |
| `vapor_pa` | the mean of the pressures that `--every 1` would print |
| `dew_point_c` | where water is in balance with `vapor_pa`, whatever the film was |
| `frost_point_c` | the same for ice, and empty unless `vapor_pa` is under 611.2 |
| `humidity` | the mean of the percents that `--every 1` would print, which are relative to water. It may be over 100 |
| `humidity_ice` | the mean percent of saturation over ice, at each second's air temperature. It may be over 100, and is empty unless the air was below 0 °C in every good second |
| `flag` | `ok`, or why the five humidity columns are empty |
| `dew_s`, `frost_s`, `doubtful_s`, `settling_s`, `cleaning_s`, `fault_s` | the seconds with each label or state. Each column adds up to the log's summary |

The flag is `ok` if good seconds make up at least 50% of the whole period, or the share that `--cover` gives, even where the run covers only part of it. Otherwise the flag says what took the most seconds: `partial` (before or after the run), `fault`, `cleaning`, `doubtful` or `settling`. A tie goes to the first of those. Halves round away from zero.

## Bakes on the clock
Left alone, the bakes drift by about three minutes a day. With `--bake-every SECONDS`, one begins at each multiple of SECONDS from 0:00, wherever the weather begins.

    tmp/hygrometer examples/cold-snap.txt --bake-every 10800 | grep ' cleaning$'

```text
   0:00:00  cleaning
   3:00:00  cleaning
   6:00:00  cleaning
...
```

It's an ordinary bake, and begins in that very second, whether the instrument is measuring, settling or `out_of_reach`. The run still starts with a bake, the other three faults still end with one, and a film that won't thin is still baked off early.

**A time is passed over,** and not made up, if a bake is under way or the last one finished less than 30 minutes before. A bake finishes when the log shows `settling`. A time is also passed over in the faults `no_thermometer`, `dark_beam` and `bake_failed`, even if the fault starts in that very second.

**A bake still comes four hours after the last one finished,** since older dirt could pass for a film. With 10800 or less, the clock always comes first. Above 14400, there are such bakes between the clock's times. With 14400, there's one after a time has been passed over.

**If that bake would be due less than an hour before one of the clock's times, it begins exactly an hour before that time instead,** so that the time isn't passed over. With 14400, a run that starts at 3:31 passes over 4:00, and bakes at 7:00, 8:00, 12:00 and so on. A bake that's due at the time itself, or an hour or more before it, isn't moved. The moved bake is an ordinary one, which begins in that very second, whether the instrument is measuring, settling or `out_of_reach`. It doesn't restart a bake, or end or retry any of those three faults.

## What's proved
`stet prove` proves the following. What it says of readings, cleaning and the cooler holds for any signals at all from the sensors and the clock.

**A reading is steady.** It's published only if, for the last 60 seconds, the film was within 2% of its target and the mirror stayed within a span of 0.1 °C. The mirror is then no colder than -60 °C, and the air has moved by at most 0.01 °C in each of the last 10 seconds.

**A reading follows a recent bake.** The film is measured against the dry beam, which is the bare mirror's reflection, so any dirt since the last bake counts as film. The dry beam is taken at the end of each finished bake and at no other time. The mirror has then been at least 75 °C, with a level beam, for 5 seconds. A reading is published only if a bake finished at least a minute and less than four hours before, and it uses that bake's dry beam. Since that bake, the mirror's thermometer has worked, the beam has never been dark, and no other bake has begun.

**A doubtful film is never labeled dew or frost.** A reading is labeled dew just when the film has been above 0.1 °C for 30 seconds. It's labeled frost just when the film spent 3 seconds below -40 °C, and has stayed below -0.1 °C and at least half its target ever since. Any other reading is labeled doubtful, and has no humidity.

**The humidity follows from the label.** A reading's vapor pressure is looked up at that second's mirror temperature, in the table for water if it's dew and for ice if it's frost. Its percent is that pressure's share of saturation over water in that second's air, to the nearest tenth.

**Cleaning is short, and the cooler is never run blind.** Cleaning never goes on for more than 90 seconds in a row, which doesn't include the settling after it. The firmware turns the cooler off whenever the mirror's thermometer is out, and in every fault but `out_of_reach`. It never overflows, panics or allocates.

**Every second is counted once.** In any run that reaches the end of its history, each second is counted as the firmware gave it: measuring, settling, cleaning or fault. Those counts add up to the history's length, and each second of measuring is also counted under its label. Every second is passed on for output once, in order, with its own time and just what the firmware gave.

**Bakes keep to the clock.**
- With `--bake-every`, the clock calls for a bake at each multiple of SECONDS from 0:00, and at no other time. It gives notice just an hour before each, unless that's a multiple too. Without the option, the clock does neither.
- When the clock calls for a bake, one begins in that second, unless the time is passed over as above. A time that's passed over changes nothing, then or later.
- When the clock gives an hour's notice, a bake begins in that second if the four-hour bake would be due within that hour, unless a bake is under way or a fault other than `out_of_reach` is on or starting. Any other notice changes nothing.
- Whenever a four-hour bake is due, the clock's next time is that very second or at least 59 minutes away. So one that works either begins on the clock, or finishes too early to pass that time over.

**A series is true to the seconds that it's handed.**
- Each second goes to exactly one period, the one that its time is in, and to the count for its label or state. No period is skipped or repeated.
- A period has a humidity, and the flag `ok`, just when its dew and frost seconds make up the cover's share of its whole length. Any other flag names what took the most seconds, with ties in the order above.
- A period's pressure and percent are the rounded means of its own dew and frost readings, and its air temperature is the rounded mean of all its seconds. It has a percent over ice just when it has a humidity and the air was below 0 °C in each of those readings.

## What's only tested
The proofs leave out the four things below. `stet test --scripts` tests them.

**That readings come at all.** The proofs say when a reading may be published, and put no limit on settling.
- In a 180-day winter, which takes a few seconds to run, the instrument measures over 98% of the time. The gap from the start of a bake to the next reading is usually about 3 minutes there, and always under 10.
- Whatever came before, an hour of still weather with sound hardware gives a reading, with any dirt and any `--bake-every`, if the dew or frost point is at least -58 °C and within 25 °C of the air. Even a little beyond that, it can take longer: 62 minutes with a frost point of -59 °C in air at -1 °C.

**That readings are accurate.** The proofs go by what the sensors say, and don't cover what's really on the mirror or what's in the vapor tables.
- Labels match the simulated film, and the vapor pressure is within 1% plus 0.05 Pa of the air's, with or without `--bake-every`. The percent has the same accuracy before it's rounded. After a sudden change, either may be up to 10 seconds out of date. The tests' weather has rows as close as a second apart, and one test searches for the worst.
- A reading waits for the mirror to follow its setpoint, and for the film to be in balance.
- The simulated mirror is really dry and clean when a bake finishes, and four hours of the worst dirt can't pass for a film.
- The vapor tables follow the Magnus formulas, which is tried at every temperature that the thermometers can give.

**That faults, freezes and bakes come when they should.** The tests cover when a fault starts, ends or is retried, and when a freeze or an early bake is forced.
- A sound instrument reports no fault in still weather, with or without `--bake-every`, if the frost point is at least -59 °C and within 25 °C of the air.
- Air that's too dry, or a cooler that dies before the film has formed, gives `out_of_reach` within 30 minutes of the bake's end. After a reading, it takes 10 minutes out of control. A dead cooler can go unnoticed until the next bake if the air happens to hold the film in balance, as fog does. A bake on the clock starts these waits again.
- Lost ice is frozen again at once, and a freeze that was given up waits 30 minutes.
- With `--bake-every`, there are no bakes but those described above. In the 180-day winter, with 3600, 10800 or 14400, every bake is on the clock. If that winter starts at 23:31, with 14400 or 86400, only the first time is passed over.

**That the way in and out is right.** No proof covers handing the options to the run, its seconds to the log or the series, or the results to the printed text.
- Reading the weather, the simulation, the count and length of cleaning gaps, and the printing are only tested.
- So are a row's dew point, frost point and percent over ice. Whole rows are compared with a slow model in drawn weather, and their counts with the log's summary, there and in the 180-day winter.

## The code
src/firmware is the instrument, starting from controller.stet. It runs in fixed point, and sees only two thermometers, the beam and the clock's chimes. Beside the controller, freeze.stet has the rules for freezes, thinning.stet those for early bakes, and reach.stet those for `out_of_reach`. src/mirror.stet simulates the hardware, and src/station.stet joins the two and keeps the clock. src/series.stet cuts a run into periods for `--csv`. The tests in src/station_tests run the whole instrument, and test/winter.sh runs the built command through the winter.
