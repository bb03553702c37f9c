# Notes

## Rules that always hold
1. A reading is published only after both film and temperature have stayed steady for the required time.
2. A doubtful film is never labeled dew or frost.
3. Every second belongs to exactly one of measuring, settling, cleaning or fault.
4. Cleaning never goes on for more than 90 seconds in a row.
5. The mirror is never heated or cooled while its thermometer is out.
6. A published humidity is the air's real humidity, to within the instrument's accuracy.
7. The dry beam is only taken from a hot mirror with a level beam, at the end of a bake.
8. No reading comes four hours or more after the last finished bake, or with a sensor's fault in between.
9. A sound instrument never reports a fault in weather that has been still since its last bake began, with a frost point of at least -59 °C and within 25 °C of the air.
10. A dead cooler, or air that's clearly too dry to measure, ends in a fault.
11. Whatever came before, an hour of still weather within reach gives a reading, with any dirt and any `--bake-every`. Within reach means a dew or frost point of at least -58 °C and within 25 °C of the air.
12. In a `--csv` series, every second of the run is in exactly one row and one count, so each count's column adds up to the log's summary for the same weather and seed.
13. A row's humidity comes only from its own period's dew and frost readings, and never from fewer than the cover asks for.
14. The instrument runs just the same with or without `--csv`.
15. With `--bake-every`, a bake begins at every multiple of its seconds from 0:00 that isn't passed over, however long the run. Without it, the clock has no effect on the instrument.
16. A four-hour bake that works never causes one of the clock's times to be passed over.

## Other rules
- The instrument starts with a bake. A bake ends once the mirror is at least 75 °C and the beam has been level for 5 seconds. The next is due four hours later, with any `--bake-every`, unless one of its times comes first.
- A four-hour bake that would be due less than an hour before one of those times begins exactly an hour before that time instead. One that's due at the time itself, or an hour or more before it, isn't moved.
- A moved bake begins in that very second, even during a forced freeze, while one that isn't moved waits up to a minute for the freeze to end. It doesn't restart a bake, or end or retry `no_thermometer`, `dark_beam` or `bake_failed`.
- One of the clock's times is passed over, and not made up, if a bake is under way or finished less than 30 minutes before, or during `no_thermometer`, `dark_beam` or `bake_failed`. That includes a fault that starts in that very second.
- Settling after a bake usually takes two or three minutes. It takes up to 23 minutes in warm air with a dew point near -1 °C, and about 25 with a frost point of -59 °C. A film that won't thin can cost over half an hour.
- One beam can't tell dirt from film, so dirt is limited to 100% a day, which can't pass for a film between two bakes.
- A film that has been over 2% too thick for 30 minutes is baked off early, once no freeze is under way and the fault `out_of_reach` isn't on. A freeze starts those 30 minutes again only if it ends that fault or is given up.
- Steady means 60 seconds with the film within 2% of its target and the mirror within a span of 0.1 °C. The air must also have moved by at most 0.01 °C in each of the last 10 seconds. The wait for that is settling.
- A steady film whose state can't be settled is published as `doubtful`, with the mirror's temperature and no humidity.
- A reading also needs the mirror to have stayed within 0.05 °C of its setpoint, and no colder than -60 °C, for 60 seconds.
- A reading also needs its vapor pressure to be within 0.4%, or 0.012 Pa if that's more, of what the film's growth has shown in the last few seconds.
- A dew or frost point that moves by more than 6 °C an hour isn't steady, so that time is settling.
- A doubtful film is forced to freeze only if its dew point is estimated to be below -1 °C. Any warmer, the ice couldn't be thinned again without melting. The estimate runs low while a thick film is drying fast, so a film up to about a degree warmer may be frozen then.
- A forced freeze counts as settling. It's given up after 60 seconds, as it is in air above about 24 °C or with a dead cooler. One that was given up isn't repeated for 30 minutes unless there's a bake.
- After a freeze that worked, a film that becomes doubtful is frozen again at once. But for 30 minutes, a film that's being dried above 0 °C needs an estimate below -2 °C. Otherwise ice with a frost point just below zero would be melted and frozen for ever, against rule 11.
- The faults `no_thermometer`, `dark_beam` and `bake_failed` turn the cooler off, and end with a bake. That comes as soon as the sensor is back, and for the last two it's also tried every 10 minutes.
- A bake that runs out of time gives `dark_beam` if the beam was dark in any of its seconds, and otherwise `bake_failed`. If the beam is back by then, that fault lasts one second.
- The fault `out_of_reach` starts when the mirror has been off its setpoint or below -60 °C for 10 minutes, as with very dry air or a dead cooler. The cooler keeps trying. The fault ends, and its 10 minutes start again, when the mirror is back or a freeze or a bake begins.
- Before the first reading after a bake, that fault is held back while the film is 50% to 102% of its target, and the mirror is below -40 °C and less than 1 °C above its setpoint. The wait is settling, and ends 30 minutes after the bake. If there's no reading by then, the fault starts if the mirror has been off its setpoint or below -60 °C for the last 5 minutes.
- A bake on the clock, or a moved one, outranks an `out_of_reach` that would start in the same second, so that fault waits until after the bake.
- A fault is part of the result, so the command still exits with 0.
- The first reading after a break, or with a new label, is printed at once, whatever `--every` says.
- In the summary, a cleaning gap runs from the start of a bake to the next reading or fault. Another bake in that time is part of the same gap.
- The whole history is checked before anything is printed. Its times are under a million hours.
- A row's `vapor_pa` and `humidity` average the readings as the log rounds them. Its `humidity_ice` starts from each second's unrounded pressure.
- A row's dew and frost points come from its `vapor_pa` as printed, and are rounded only once.
- For `humidity_ice`, the air is what its thermometer reads, to a thousandth of a degree. A reading of 0.000 isn't below 0 °C.
