# Notes

## Rules that always hold
1. A reading is published only after both film and temperature have stayed steady for the required time.
2. A doubtful film is never labeled dew or frost.
3. Every second belongs to exactly one of measuring, settling, cleaning or fault.
4. Cleaning never goes on for more than 90 seconds in a row.
5. The mirror is never heated or cooled while its thermometer is out.
6. A published humidity is the air's real humidity, to within the instrument's accuracy.
7. The dry beam is only taken from a hot mirror with a level beam, at the end of a bake.
8. No reading comes four hours or more after the last finished bake, or with a sensor's fault in between.
9. A sound instrument never reports a fault in weather that has been still since its last bake began, with a frost point of at least -59 °C and within 25 °C of the air.
10. A dead cooler, or air that's clearly too dry to measure, ends in a fault.
11. Whatever came before, an hour of still weather within reach gives a reading, with any dirt and any `--bake-every`. Within reach means a dew or frost point of at least -58 °C and within 25 °C of the air.
12. A `--csv` series shows the same run as the log. Every second is in exactly one row and one count, so each count's column adds up to the log's summary for the same weather and seed.
13. A row's humidity comes only from its own period's dew and frost readings, and never from fewer than the cover asks for.
14. With `--bake-every`, a bake begins at every multiple of its seconds from 0:00 that isn't passed over, however long the run. A four-hour bake that works never causes one to be passed over.

## Other rules
### Readings
- Besides the steadiness that README.md gives, a reading needs the mirror to have stayed within 0.05 °C of its setpoint, and no colder than -60 °C, for 60 seconds. Its vapor pressure must also be within 0.4%, or 0.012 Pa if that's more, of what the film's growth has shown in the last few seconds. The wait for all that is settling, as is any time when the dew or frost point moves by more than 6 °C an hour.

### Bakes
- A bake on the clock, or a moved one, begins even during a forced freeze. A four-hour bake that isn't moved waits up to a minute for the freeze to end.
- A film that has been over 2% too thick for 30 minutes is baked off early, once no freeze is under way and the fault `out_of_reach` isn't on. A freeze starts those 30 minutes again only if it ends that fault or is given up.
- Settling after a bake usually takes two or three minutes. It takes up to 23 minutes in warm air with a dew point near -1 °C, and about 25 with a frost point of -59 °C. A film that won't thin can cost over half an hour. Another bake in that time is part of the same cleaning gap.

### Freezes
- A doubtful film is forced to freeze only if its dew point is estimated to be below -1 °C. Any warmer, the ice couldn't be thinned again without melting. The estimate runs low while a thick film is drying fast, so a film up to about a degree warmer may be frozen then. But for 30 minutes after a freeze, a film that's being dried above 0 °C needs an estimate below -2 °C. Otherwise ice with a frost point just below zero would be melted and frozen for ever, against rule 11.
- A freeze is given up after 60 seconds, as it is in air above about 24 °C or with a dead cooler. The next then waits 30 minutes, unless there's a bake. After a freeze that worked, there's no wait.

### Faults
- A bake that runs out of time gives `dark_beam` if the beam was dark in any of its seconds, and otherwise `bake_failed`. If the beam is back by then, that fault lasts one second.
- `out_of_reach` starts when the mirror has been out of control for 10 minutes, which means over 0.05 °C off its setpoint or below -60 °C. Those minutes start again whenever the mirror is back, or a freeze or a bake begins. There are two exceptions.
  - Before the first reading after a bake, it's held back while the film is 50% to 102% of its target, and the mirror is below -40 °C and less than 1 °C above its setpoint. The wait is settling, and ends 30 minutes after the bake. If there's no reading by then, the fault starts if the mirror has been out of control for the last 5 minutes.
  - A bake on the clock, or a moved one, outranks the fault if both would start in the same second. The fault then waits until after the bake.

### The weather and the series
- One beam can't tell dirt from film, so dirt is limited to 100% a day, which can't pass for a film between two bakes.
- The whole history is checked before anything is printed. Its times are under a million hours.
- A row's `vapor_pa` and `humidity` average the readings as the log rounds them, and its dew and frost points come from that `vapor_pa` as printed, rounded only once. Its `humidity_ice` starts from each second's unrounded pressure, and takes the air as its thermometer reads it, to a thousandth of a degree. A reading of 0.000 isn't below 0 °C.
