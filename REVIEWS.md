# Reviews

## 2027-01-08, at bbb9256
I found one bug. The inputs below are for the built program, with the default seed.

### Bug: on a very dirty mirror, still weather just below freezing can give no reading for over an hour and a half
    printf '0:00 -5 100 100\n2:00 -5 100 100 cooler_dead\n2:30 0 97.8 100\n5:00 0 97.8 100\n' | tmp/main

**The right answer** is a reading by 3:30. From 2:30 the hardware is sound and the weather is still, with a frost point of -0.27 °C. NOTES.md's rule 11 and README.md both say that an hour of that gives a reading, whatever came before. They also say that a film that has been too thick for 30 minutes is baked off early, so a bake is due at about 3:00.

**The program** shows `settling` for 92 minutes, with no reading, fault or early bake, until the four-hour bake comes:

```text
   2:10:02  fault out_of_reach
   2:28:09  settling
   4:00:13  cleaning
   4:00:56  settling
   4:02:53  measuring
```

`--trace` shows the mirror plunging below -40 °C 62 times between 2:30 and 4:00. With `--csv 3600`, the row for 3:00 has 3600 seconds of settling.

Seeds 1 to 20 all do this, and so do final humidities from 97.6 to 98.1. With 97.4, the early bake comes and there's a reading at 3:03:37. I saw it with dirt of 80 and 100, and never with 60 or less. It needs no mishap. This one is settling from 2:30:01 until the bake at 4:00:42:

    printf '0:00 -30 80 100\n2:30 -30 80 100\n2:32 20 25.7 100\n5:00 20 25.7 100\n' | tmp/main

### For the owner to decide
These break no written rule, but each could cost a modeler data. README.md names all but the first.
1. **Should the range be said to end at -58 °C?** README.md says that it measures frost points down to -60 °C, but near there, perfectly still air is mostly `settling`. In 12 hours of `-50 18.11 5` (a frost point of -59.5 °C), it measures for 33% of the time, and `--csv 3600` has no humidity in any row. At -59 °C it's 56% and 3 rows are empty. At -58 °C it's 88% and none is.
2. **Should hours of settling be a fault?** 12 hours of `-50 16.93 5` (a frost point of -60 °C) give neither a reading nor a fault.
3. **Should a dead cooler in fog be noticed sooner?** `0:00 5 100 0`, `0:00:50 5 100 0 cooler_dead`, `4:05 5 100 0` is `settling` for four hours, and the first fault is `bake_failed` at 4:01:42. README.md's exception for fog covers this, but here the instrument gives no readings meanwhile.
4. **Should `--bake-every 14400` get back onto the clock sooner?** With `3:31 -12 80 5`, `300:00 -12 80 5`, the first 57 bakes are all off the clock, many in the minutes just before the hour that the option is meant to keep clear. The first on the clock is at 232:00:00. NOTES.md has this as an open question.

### What else I tried, and found right
- **Input:** a byte order mark, CRLF, tabs, bytes that aren't UTF-8, odd numbers and times, an empty file, a folder, and wrong, huge and repeated options.
- **Still weather** for nine hours, on a grid of air from -60 to 50 °C and frost points above -59 °C, with no dirt and the worst. Faults came only in air too hot and dry for the cooler.
- **The clock:** 60,000 drawn histories with mishaps, starting as late as hour 999,900, most with one of six intervals. Each time was kept or passed over as the ticket says, and no sound sensor was blamed.
- **The series:** 3,000 of those histories as `--csv`, against rows worked out from `--every 1` and `--trace`. Each label also matched the real film.
- **Accuracy:** a search through gusts and dying coolers got no further than 83% of the allowed error.
- **Silence:** a search for the longest wait in still weather, with and without `--bake-every 3600`, found only the bug above.
- **Faults:** 40,000 dead coolers and spells of air that's too dry, and a thermometer that's out for 180 days in the worst dirt.

## 2027-01-08, at f756268
I found no new bug. The one above is still open, and its first input gives the same log.

### For the owner to decide
These break no written rule, and are in addition to the four above.
1. **Should README.md warn that a dew point between -1 and 0.1 °C can give no humidity at all?** That's ordinary thaw weather, and can last for days. `0:00 0.5 94 5`, `24:00 0.5 94 5` has 85,546 doubtful seconds and not one of dew or frost. Of 5,000 half days with a dew point drifting between -3 and 2 °C, 31% had over an hour of doubt in a row. The rows are flagged, but a winter's mean leaves that weather out. NOTES.md gives the rule, while README.md says only that the instrument plunges to be sure.
2. **Should README.md say that `humidity` can be over 100?** It says so only of `humidity_ice`. With `0:00 -62 100 100`, `3:00 -62 100 100` and `--csv 3600`, every row is `ok` with 102.5 to 102.7, and a dew point 0.2 °C above the air. That's within the stated accuracy, but dirt always pushes it the same way, so averaging doesn't remove it. Dirt of 20 gives 100.5. The weather's own column refuses anything over 100.
3. **Should `--bake-every 28800`, `43200` and `86400` get back onto the clock sooner?** They share the trouble in question 4 above, which README.md and NOTES.md describe only for 14400. With `23:31 -12 80 5`, `300:00 -12 80 5` and `--bake-every 86400`, the four-hour bake passes over ten midnights in a row, and the first one kept is at 264:00:00. With 17280 and 21600, the second time is kept.

### What else I tried, and found right
- **"As before" without the option:** 2,000 drawn histories with mishaps give the same bytes as the build at b776349, as a log, a trace and a series.
- **The log's own rules:** in those histories, half of them with `--bake-every`, the changes of state, the readings that `--every` picks, and the count and longest of the cleaning gaps all match what I worked out from `--trace` and `--every 1`.
- **Drifting weather:** 30,000 half days with dew points from -59 to 20 °C, moving by up to 4 °C an hour. None had a fault, and the longest wait for a reading was 20 minutes. A point that moves by 7 °C an hour is settling, as it should be.
- **Just below freezing:** a fine grid of still dew points from -1.6 to 0.3 °C, in air up to 32 °C. There was no fault or early bake, and the longest wait was 22 minutes.
- **The edges of reach:** at the limit of the cooler, a reading or a fault came within 20 minutes. With frost points from -60.4 to -65 °C, the longest wait was 31 minutes, bake included.
- **Searches for the worst history before still weather:** none gave a false fault or an hour without a reading. They left out the bug's own weather, so near freezing the dirt was at most 20. A dead cooler was a fault within 33 minutes if the dew point was 3 °C or more below the air, and air that's too dry within 51.
- **A cooler that comes back during a bake,** in air up to 50 °C, overshoots to 94 °C, which is still on the thermometer's scale.
- **Files:** a link, a pipe, the example cut short at every byte, and each kind of output fed back in, which is refused. A 180-day winter with a row for every second (364 MB) takes 3 seconds and 1.6 GB. README.md's three examples match.
