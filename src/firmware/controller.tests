// These feed the controller scripted samples, which take no notice of its drive.
import ./device { full_drive }
import ./status { Fault }

const hot_and_dry = Sample { mirror: 80_000, air: 20_000, beam: 900_000 }
const misted = Sample { mirror: 10_000, air: 20_000, beam: 600_000 }
const supercooled = Sample { ..misted, mirror: -10_000 }
const dark = Sample { ..misted, beam: 0 }
const too_dry = Sample { ..hot_and_dry, mirror: -45_000 }  // Even this cold, there's no mist.

// Repeats a sample and a chime, and expects the same status each time.
fn Controller.stays(
  edit self,
  status: Status,
  seconds: Int,
  sample: Sample,
  chime: Chime = :quiet,
) {
  for _ in 0..seconds { expect @step(sample, chime).status == status }
}

// Returns the last status.
fn Controller.after(edit self, seconds: Int, sample: Sample) -> Status {
  for _ in 1..seconds { _ = @step(sample) }
  @step(sample).status
}

// Expects a fault from one broken sample, and then a whole bake of this bare mirror.
fn Controller.bakes_after(edit self, fault: Fault, broken: Sample, bare: Sample = hot_and_dry) {
  @stays(:fault(fault), 1, broken)
  @stays(:cleaning, 6, bare)
  @stays(:settling, 1, bare)
}

fn freshly_baked() -> Controller {
  var controller = Controller()
  controller.stays(:cleaning, 5, hot_and_dry)
  expect controller.step(hot_and_dry) == Output { drive: -full_drive, status: :settling }
  controller
}

test "it bakes, cools, waits for a steady minute, and measures until the next bake is due" {
  var controller = freshly_baked()
  controller.stays(:settling, 100, Sample { ..misted, beam: 595_000 })  // This is 2.5% too thick.
  controller.stays(:settling, 59, misted)
  controller.stays(:measuring(Reading(:dew, 10_000, 20_000)), 4 * 3600 - 160, misted)
  controller.stays(:cleaning, 1, misted)
}

test "a bake that gets nowhere is given up after 90 seconds, and tried again after 10 minutes" {
  (sample, fault) = each((misted, Fault.bake_failed), (dark, Fault.dark_beam))
  var controller = Controller()
  for _ in 0..2 {
    controller.stays(:cleaning, 90, sample)
    controller.stays(:fault(fault), 600, sample)
  }
}

test "a bake that lost the beam is tried again at once, and only that one is excused" {
  var controller = Controller()
  controller.stays(:cleaning, 1, dark)
  controller.stays(:cleaning, 89, misted)
  controller.stays(:fault(:dark_beam), 1, misted)
  controller.stays(:cleaning, 90, misted)
  controller.stays(:fault(:bake_failed), 600, misted)
}

test "a retry that's dark in only its first second is excused too" {
  var controller = Controller()
  controller.stays(:cleaning, 90, dark)
  controller.stays(:fault(:dark_beam), 600, dark)
  controller.stays(:cleaning, 1, dark)
  controller.stays(:cleaning, 89, misted)
  controller.stays(:fault(:dark_beam), 1, misted)
}

test "a sensor's fault rests the cooler at once, and ends with a bake" {
  (sample, fault) =
    each((Sample { ..misted, mirror: none }, Fault.no_thermometer), (dark, Fault.dark_beam))
  var controller = freshly_baked()
  expect controller.step(sample) == Output { drive: 0, status: :fault(fault) }
  controller.stays(:cleaning, 1, misted)
}

test "10 minutes without mist is a fault, but the cooler keeps trying" {
  var controller = freshly_baked()
  controller.stays(:settling, 599, too_dry)
  expect controller.step(too_dry) == Output { drive: -full_drive, status: :fault(:out_of_reach) }
}

// The mirror is on its setpoint, but below the lowest reading.
const deep_frost = Sample { ..misted, mirror: -65_000 }

test "the first frost after each bake has 30 minutes to form" {
  var controller = freshly_baked()
  for _ in 0..2 {
    controller.stays(:settling, 1799, deep_frost)
    controller.stays(:fault(:out_of_reach), 1, deep_frost)
    expect controller.after(200, Sample { ..misted, mirror: -55_000 }) is :measuring(_)

    controller.bakes_after(:dark_beam, dark)
  }
}

test "after a reading, frost that's too cold to read has only 10 minutes" {
  var controller = freshly_baked()
  expect controller.after(200, Sample { ..misted, mirror: -55_000 }) is :measuring(_)
  controller.stays(:settling, 600, deep_frost)
  controller.stays(:fault(:out_of_reach), 1, deep_frost)
}

test "frost that the cooler doesn't keep up with has only 10 minutes" {
  var controller = freshly_baked()
  expect controller.after(600, Sample { ..deep_frost, beam: 700_000 }) == :fault(:out_of_reach)
}

test "a fault that has started isn't taken back when frost begins to form" {
  var controller = freshly_baked()
  expect controller.after(600, Sample { ..deep_frost, beam: 900_000 }) == :fault(:out_of_reach)
  controller.stays(:fault(:out_of_reach), 1500, deep_frost)
}

test "a freeze that runs past four hours is followed by a bake, and not by a reading" {
  var controller = freshly_baked()
  _ = controller.after(4 * 3600 - 30, misted)

  // The freeze starts within a few seconds, and is given up after 60.
  var statuses = List<Status>()
  for _ in 0..100 { statuses.push(controller.step(supercooled).status) }
  expect statuses[..60].all(status => status == :settling)
  statuses.dedup()
  expect statuses == [:settling, :cleaning]
}

test "a fault out of reach doesn't put off the next bake" {
  var controller = freshly_baked()
  controller.stays(:settling, 599, too_dry)
  controller.stays(:fault(:out_of_reach), 4 * 3600 - 600, too_dry)
  controller.stays(:cleaning, 1, too_dry)
}

test "a film that stays too thick for 30 minutes in a row is baked off" {
  too_thick = Sample { ..misted, beam: 595_000 }
  var controller = freshly_baked()
  controller.stays(:settling, 1000, too_thick)
  controller.stays(:settling, 1, misted)
  controller.stays(:settling, 1800, too_thick)
  controller.stays(:cleaning, 1, too_thick)
}

test "a thick film isn't baked off while the mirror is out of reach" {
  stuck = Sample { ..misted, beam: 300_000 }
  var controller = freshly_baked()
  expect controller.after(600, stuck) == :fault(:out_of_reach)
  controller.stays(:fault(:out_of_reach), 3 * 3600, stuck)
}

test "the second that ends a bake doesn't count as steady, whatever the old dry beam made of it" {
  // Against the old dry beam, this bare mirror looks like a film on target.
  bare = Sample { ..hot_and_dry, beam: 600_000 }
  var controller = freshly_baked()
  controller.bakes_after(:no_thermometer, Sample { ..bare, mirror: none }, bare)

  filmed = Sample { ..bare, beam: 400_000 }
  controller.stays(:settling, 59, filmed)
  expect controller.step(filmed).status is :measuring(_)
}

test "a reading follows the air's temperature each second, and waits 10 seconds after a jump" {
  var controller = freshly_baked()
  _ = controller.after(200, misted)
  for air in 20_000..=21_000 by 10 {
    controller.stays(:measuring(Reading(:dew, 10_000, air)), 1, Sample { ..misted, air })
  }

  warmer = Sample { ..misted, air: 21_011 }
  controller.stays(:settling, 10, warmer)
  controller.stays(:measuring(Reading(:dew, 10_000, 21_011)), 1, warmer)
}

test "a steady film isn't read until the mirror has been near its setpoint for 60 seconds" {
  // These films are 1.9% and 1.7% too thick, so they ask for 0.053 and 0.047 degrees more.
  off_setpoint = Sample { ..misted, mirror: -500, beam: 596_224 }
  near_setpoint = Sample { ..off_setpoint, beam: 596_619 }
  var controller = freshly_baked()
  controller.stays(:settling, 300, off_setpoint)
  controller.stays(:settling, 59, near_setpoint)
  expect controller.step(near_setpoint).status is :measuring(_)
}

test "the coldest reading is -60 degrees, and any colder is a fault" {
  var controller = freshly_baked()
  expect controller.after(1000, Sample { ..misted, mirror: -60_000 })
    == :measuring(Reading(:frost, -60_000, 20_000))
  controller.stays(:settling, 600, Sample { ..misted, mirror: -60_001 })
  controller.stays(:fault(:out_of_reach), 1, Sample { ..misted, mirror: -60_001 })
}

// The seconds, counted from now, that go to forcing a freeze.
fn Controller.seconds_freezing(edit self, seconds: Int, sample: Sample) -> List<Int> {
  var found = List<Int>()
  for second in 0..seconds {
    output = @step(sample)
    if @machine.stage is :freezing {
      expect output == Output { drive: -full_drive, status: :settling }
      found.push(second)
    }
  }

  found
}

test "a doubtful film is forced to freeze only below -1 degree" {
  mirror = each(-950, -1050)
  var controller = freshly_baked()
  controller.stays(:settling, 1, Sample { ..hot_and_dry, mirror })
  expect controller.seconds_freezing(300, Sample { ..misted, mirror }).is_empty()
    == (mirror > -1000)
}

test "a freeze is given up after 60 seconds, and tried again 30 minutes later" {
  var controller = freshly_baked()
  freezing = controller.seconds_freezing(3000, supercooled)
  expect freezing.size == 120 and freezing[59] == freezing[0] + 59
  expect freezing[60] == freezing[0] + 60 + 1800
}

test "a bake ends the wait for another freeze" {
  var controller = freshly_baked()
  expect controller.seconds_freezing(300, supercooled).size == 60
  controller.bakes_after(:dark_beam, dark)
  expect controller.seconds_freezing(300, supercooled).size == 60
}

test "after a freeze that worked, a new film is frozen on the same terms as the first" {
  mirror = each(-950, -1050, -10_000)
  (bare, film) = (Sample { ..hot_and_dry, mirror }, Sample { ..misted, mirror })
  var first = freshly_baked(), again = freshly_baked()
  again.stays(:settling, 1, Sample { ..supercooled, beam: hot_and_dry.beam })
  expect again.seconds_freezing(50, supercooled).last() == 49
  again.stays(:settling, 3, Sample { ..misted, mirror: -41_000 })

  first.stays(:settling, 1, bare)
  again.stays(:settling, 1, bare)
  expect again.seconds_freezing(300, film) == first.seconds_freezing(300, film)
}

test "freezes that work don't put off the bake of a film that stays too thick" {
  thick = Sample { ..misted, mirror: -41_000, beam: 595_000 }
  var controller = freshly_baked()
  controller.stays(:settling, 100, thick)
  for _ in 0..17 {
    // A second at zero puts the ice in doubt.
    expect controller.seconds_freezing(1, Sample { ..thick, mirror: 0 }) == [0]
    controller.stays(:settling, 99, thick)
  }

  controller.stays(:cleaning, 1, thick)
}

test "a thick film isn't baked off when a dead cooler's freeze interrupts its fault" {
  stuck = Sample { ..supercooled, beam: 300_000 }
  var controller = freshly_baked()
  for _ in 0..3 * 3600 {
    expect controller.step(stuck).status is :settling | :fault(:out_of_reach)
  }
}

test "a dark beam ends a freeze at once" {
  var controller = freshly_baked()
  expect controller.seconds_freezing(60, supercooled).last() == 59
  expect controller.step(dark) == Output { drive: 0, status: :fault(:dark_beam) }
}

test "the clock starts a bake at once, while measuring, settling or out of reach" {
  (sample, before) = each(
    (misted, Status.measuring(Reading(:dew, 10_000, 20_000))),
    (Sample { ..misted, beam: 605_000 }, Status.settling),
    (too_dry, Status.fault(:out_of_reach)),
  )

  var controller = freshly_baked()
  _ = controller.after(1700, if before is :settling { misted } else { sample })
  expect controller.after(300, sample) == before
  controller.stays(:cleaning, 1, sample, :bake_time)
  controller.stays(:cleaning, 5, hot_and_dry)
  controller.stays(:settling, 1, hot_and_dry)
}

test "the clock starts a bake in any second of a forced freeze, and in the one that would end it" {
  var controller = freshly_baked(), tries = 0
  _ = controller.after(2000, misted)
  for _ in 0..100 {
    if controller.seconds_freezing(1, supercooled).is_empty() { continue }
    var called = copy controller
    called.stays(:cleaning, 1, supercooled, :bake_time)
    tries += 1
  }

  expect tries == 60
}

test "the clock is heeded from exactly 30 minutes after a bake" {
  seconds = each(1799, 1800)
  var controller = freshly_baked()
  _ = controller.after(seconds - 1, misted)
  expect (controller.step(misted, :bake_time).status == :cleaning) == (seconds == 1800)
}

test "a time that's passed over isn't made up, and doesn't put off the four-hour bake" {
  var controller = freshly_baked()
  reading = controller.after(999, misted)
  controller.stays(reading, 1, misted, :bake_time)
  controller.stays(reading, 4 * 3600 - 1001, misted)
  controller.stays(:cleaning, 1, misted)
}

test "neither chime restarts a bake, ends its fault or hurries its retry" {
  (chime, seconds) = each((Chime.bake_time, 2000), (Chime.hour_to_go, 3 * 3600))
  (sample, fault) = each((misted, Fault.bake_failed), (dark, Fault.dark_beam))
  var controller = freshly_baked()
  _ = controller.after(seconds, misted)
  controller.stays(:cleaning, 1, misted, chime)
  controller.stays(:cleaning, 89, sample, chime)
  controller.stays(:fault(fault), 600, sample, chime)
  controller.stays(:cleaning, 1, sample)
}

test "a sensor's fault outranks the clock, from its very first second" {
  (sample, fault) =
    each((Sample { ..misted, mirror: none }, Fault.no_thermometer), (dark, Fault.dark_beam))
  var controller = freshly_baked()
  _ = controller.after(2000, misted)
  _ = controller.after(30, each(misted, supercooled))  // The second starts a freeze.
  for _ in 0..600 {
    expect controller.step(sample, :bake_time) == Output { drive: 0, status: :fault(fault) }
  }
}

test "an hour before the clock's time, a bake is moved only if it would be due within that hour" {
  seconds = each(1800, 3 * 3600, 3 * 3600 + 1, 4 * 3600 - 1)
  var controller = freshly_baked()
  _ = controller.after(seconds - 1, misted)
  expect (controller.step(misted, :hour_to_go).status == :cleaning) == (seconds > 3 * 3600)
}

test "a moved bake starts at once, while settling, freezing or out of reach" {
  (sample, seconds, before) = each(
    (Sample { ..misted, beam: 605_000 }, 30, Status.settling),
    (supercooled, 30, Status.settling),
    (too_dry, 700, Status.fault(:out_of_reach)),
  )

  var controller = freshly_baked()
  _ = controller.after(3 * 3600, misted)
  expect controller.after(seconds, sample) == before
  expect (controller.machine.stage is :freezing) == (sample == supercooled)
  controller.stays(:cleaning, 1, sample, :hour_to_go)
  controller.stays(:cleaning, 5, hot_and_dry)
  controller.stays(:settling, 1, hot_and_dry)
}

test "a bake that's due exactly an hour before the time isn't moved, so it waits for a freeze" {
  var controller = freshly_baked()
  _ = controller.after(4 * 3600 - 31, misted)
  expect controller.seconds_freezing(30, supercooled).last() == 29
  controller.stays(:settling, 1, supercooled, :hour_to_go)
}
