# Notes

## Open questions
- SPEC.md gives no "required time" and doesn't say what steady is. Here it's 60 seconds, with the film within 2% of its target and the mirror within a span of 0.1 °C.
- May a steady film whose state can't be settled be published at all? Here it is, labeled `doubtful`, with the mirror's temperature and no humidity.
- How short is a short cleaning gap? Here a bake takes at most 90 seconds.

## Rules that always hold
1. A reading is published only after both film and temperature have stayed steady for the required time.
2. A doubtful film is never labeled dew or frost.
3. Every second belongs to exactly one of measuring, settling, cleaning or fault.
4. Cleaning never goes on for more than 90 seconds in a row.
5. The mirror is never heated or cooled while its thermometer is out.
6. A published humidity is the air's real humidity, to within the instrument's accuracy.
