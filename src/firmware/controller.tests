// These feed the controller scripted samples, which take no notice of its drive.
import ./device { full_drive }

const hot_and_dry = Sample { mirror: 80_000, air: 20_000, beam: 900_000 }
const misted = Sample { mirror: 10_000, air: 20_000, beam: 600_000 }
const dark = Sample { ..misted, beam: 0 }

// Repeats a sample, and expects the same status each time.
fn Controller.stays(edit self, status: Status, seconds: Int, sample: Sample) {
  for _ in 0..seconds { expect @step(sample).status == status }
}

fn freshly_baked() -> Controller {
  var controller = Controller()
  controller.stays(:cleaning, 5, hot_and_dry)
  expect controller.step(hot_and_dry) == Output { drive: -full_drive, status: :settling }
  controller
}

test "it bakes, cools, waits for a steady minute, and measures until the next bake is due" {
  var controller = freshly_baked()
  controller.stays(:settling, 100, Sample { ..misted, beam: 595_000 })  // This is 2.5% too thick.
  controller.stays(:settling, 59, misted)
  controller.stays(:measuring(Reading(:dew, 10_000, 20_000)), 4 * 3600 - 160, misted)
  controller.stays(:cleaning, 1, misted)
}

test "a bake that gets nowhere is given up after 90 seconds, and tried again after 10 minutes" {
  (sample, fault) = each((misted, Fault.bake_failed), (dark, Fault.dark_beam))
  var controller = Controller()
  for _ in 0..2 {
    controller.stays(:cleaning, 90, sample)
    controller.stays(:fault(fault), 600, sample)
  }
}

test "a sensor's fault rests the cooler at once, and ends with a bake" {
  (sample, fault) =
    each((Sample { ..misted, mirror: none }, Fault.no_thermometer), (dark, Fault.dark_beam))
  var controller = freshly_baked()
  expect controller.step(sample) == Output { drive: 0, status: :fault(fault) }
  controller.stays(:cleaning, 1, misted)
}

test "10 minutes without mist is a fault, but the cooler keeps trying" {
  too_dry = Sample { ..hot_and_dry, mirror: -45_000 }
  var controller = freshly_baked()
  controller.stays(:settling, 599, too_dry)
  expect controller.step(too_dry) == Output { drive: -full_drive, status: :fault(:out_of_reach) }
}

test "a freeze that runs past four hours is followed by a bake, and not by a reading" {
  supercooled = Sample { ..misted, mirror: -10_000 }
  var controller = freshly_baked()
  for _ in 0..4 * 3600 - 30 { _ = controller.step(misted) }

  // The freeze starts within a few seconds, and is given up after 60.
  var statuses = List<Status>()
  for _ in 0..100 { statuses.push(controller.step(supercooled).status) }
  expect statuses[..60].all(status => status == :settling)
  statuses.dedup()
  expect statuses == [:settling, :cleaning]
}

test "a fault out of reach doesn't put off the next bake" {
  too_dry = Sample { ..hot_and_dry, mirror: -45_000 }
  var controller = freshly_baked()
  controller.stays(:settling, 599, too_dry)
  controller.stays(:fault(:out_of_reach), 4 * 3600 - 600, too_dry)
  controller.stays(:cleaning, 1, too_dry)
}

test "the second that ends a bake doesn't count as steady, whatever the old dry beam made of it" {
  // Against the old dry beam, this bare mirror looks like a film on target.
  bare = Sample { ..hot_and_dry, beam: 600_000 }
  var controller = freshly_baked()
  controller.stays(:fault(:no_thermometer), 1, Sample { ..bare, mirror: none })
  controller.stays(:cleaning, 6, bare)
  controller.stays(:settling, 1, bare)

  filmed = Sample { ..bare, beam: 400_000 }
  controller.stays(:settling, 59, filmed)
  expect controller.step(filmed).status is :measuring(_)
}

test "a reading follows the air's temperature each second, and waits 10 seconds after a jump" {
  var controller = freshly_baked()
  for _ in 0..200 { _ = controller.step(misted) }
  for air in 20_000..=21_000 by 10 {
    controller.stays(:measuring(Reading(:dew, 10_000, air)), 1, Sample { ..misted, air })
  }

  warmer = Sample { ..misted, air: 21_011 }
  controller.stays(:settling, 10, warmer)
  controller.stays(:measuring(Reading(:dew, 10_000, 21_011)), 1, warmer)
}
