# time  air  humidity  dirt
 18:00    3     92       5
 21:00   -1     88       5
 23:00   -4     85       5
