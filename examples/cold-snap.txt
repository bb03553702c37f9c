# Two days: a cold snap, a sooty night, a blizzard and a thaw.
#
# time  air  humidity  dirt  mishap
 0:00     4     92       2
 6:00    -3     88       2
14:00   -19     72      40                 # every stove in town is lit
22:00   -33     66      80
30:00   -21     80      10   beam_blocked  # blowing snow
30:40   -20     82       5
40:00    -6     95       2
48:00     3     98       2
