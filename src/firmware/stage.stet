// What the firmware is busy with, and the ways in which that can change from second to second.
must not panic

import ./bake { Bake }
import ./status { Fault }

pub type Stage = baking(Bake) | regulating | freezing | resting(Fault)

// A bake or a rest may begin during a freeze, which then neither works nor is given up.
pub type Change =
  | bake_begins
  | bake_finishes
  | freeze_begins
  | freeze_works
  | freeze_is_given_up
  | rest_begins(Fault)
