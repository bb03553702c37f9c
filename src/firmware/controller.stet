// The firmware's state machine. It's stepped once a second, and knows only what its samples say
// and how the station's clock chimes.
must not panic

import ./air { Air, has_stayed_calm }
import ./bake { Bake, Chime }
import ./device { Drive, Light, Sample, Temperature }
import ./freeze { Freezes, ice_ceiling }
import ./journal {
  Entry, finishes_bake, is_at_work, is_undisturbed_since_bake, moves_bake, oldest_bake_age,
  passes_over,
}
import ./observation { Observation, certain_film, dimmest_beam }
import ./phase { Evidence, Label, is_surely_ice, is_surely_water }
import ./reach { Reach }
import ./regulator { Regulator, coldest_setpoint }
import ./stage { Change, Stage }
import ./status { Reading, Status, has_right_humidity }
import ./steadiness { Window, has_stayed_steady }
import ./thermostat { Thermostat }
import ./thinning { Thinning }
import ./timer { Timer, tick }

// How long to rest in a fault before trying whether a bake will cure it.
const retry_seconds = 600

pub type Controller {
  machine: Machine = Machine {},
  pub readonly journal: ProofOnly<List<Entry>> = proof_only([]),
}
  claim if @machine.stage is :baking(so_far) {
    so_far.agrees_with(@journal)
  } else {
    @journal.last() is some(latest) and latest.status is not :cleaning
  }
  claim if @machine.stage is :regulating | :freezing {
    is_undisturbed_since_bake(@journal, @journal.size - @machine.since_bake)
      and @journal[@journal.size - @machine.since_bake].sample.beam == @machine.dry_beam
  }
  claim @machine.stage is not :resting(:out_of_reach)  // In that fault the cooler keeps trying.
  claim (@machine.stage is :regulating | :freezing)
    == (@journal.last() is some(latest) and is_at_work(latest.status))

  // A freeze puts the four-hour bake off by a minute at most, so that timer never stops.
  claim if @machine.stage is :regulating { @machine.since_bake <= oldest_bake_age() }
  claim if @machine.stage is :freezing {
    @machine.in_stage <= 60 and @machine.since_bake < 4 * 3600 + @machine.in_stage
  }

// This is apart from the journal because the two only agree between steps.
type Machine {
  stage: Stage = :baking(Bake()),
  in_stage: Timer = 0,
  since_bake: Timer = 0,
  dry_beam: Light = 0,  // This is measured at the end of each bake.
  freezes: Freezes = Freezes(),
  thinning: Thinning = Thinning(),
  reach: Reach = Reach(),
  window: Window = Window(),
  evidence: Evidence = Evidence(),
  air: Air = Air(),
  regulator: Regulator = Regulator(),
  thermostat: Thermostat = Thermostat(),
}
  claim @window.past == @evidence.past

pub data Output { drive: Drive, status: Status }

pub spec fn Controller.past(self) -> [Observation?] { @machine.window.past }

pub spec fn Controller.past_air(self) -> [Temperature] { @machine.air.past }

pub spec fn Controller.dry_beam(self) -> Light { @machine.dry_beam }

pub spec fn Controller.cleaning_streak(self) -> Int {
  if @machine.stage is :baking(_) { @machine.in_stage } else { 0 }
}

// How long before the coming second the last bake finished, unless a bake or a rest is under way.
pub spec fn Controller.bake_age(self) -> Int? {
  if @machine.stage is :regulating | :freezing { @machine.since_bake } else { none }
}

pub fn Controller.new() -> Controller {
  claim result.journal == [] and result.past() == [] and result.past_air() == []
  claim result.cleaning_streak() == 0 and result.bake_age() is none

  Controller {}
}

pub fn Controller.step(edit self, sample: Sample, chime: Chime = :quiet) -> Output {
  claim never allocates
  claim @journal == old @journal + [Entry { sample, status: result.status }]
  claim @past() == (old self).past() + [observation.from_sample(sample, (old self).dry_beam())]
  claim @past_air() == (old self).past_air() + [sample.air]

  // The dry beam is taken from a hot mirror at the end of each bake, and at no other time.
  claim @dry_beam()
    == if finishes_bake(@journal, @journal.size - 1) { sample.beam } else { (old self).dry_beam() }

  // A reading is published only after both film and temperature have stayed steady.
  claim if result.status is :measuring(_) { has_stayed_steady(@past()) }

  // Dirt can't have faked the film: the dry beam is from a bake that finished under four hours ago,
  // and no sensor has failed since. All 60 steady seconds came after it.
  claim if result.status is :measuring(_) {
    any at in @journal.size - 4 * 3600..@journal.size - 60 {
      is_undisturbed_since_bake(@journal, at) and @dry_beam() == @journal[at].sample.beam
    }
  }

  // No reading is published just after the air's temperature has jumped.
  claim if result.status is :measuring(_) { has_stayed_calm(@past_air()) }

  // A doubtful film is never labeled dew or frost, and a certain one always is.
  claim if result.status is :measuring(reading) {
    (reading.label == :dew) == is_surely_water(@past())
      and (reading.label == :frost) == is_surely_ice(@past())
  }

  // Nobody is told of frost on a thawed mirror or dew on a freezing one.
  claim if result.status is :measuring(reading) and reading.label == :dew { reading.mirror > 0 }
  claim if result.status is :measuring(reading) and reading.label == :frost { reading.mirror < 0 }

  // The humidity follows from the label and from this second's two thermometers, and a doubtful
  // film has none.
  claim if result.status is :measuring(reading) {
    sample.mirror == reading.mirror and has_right_humidity(reading, sample.air)
  }

  // Nothing is published from air so dry that dirt could spoil the balance.
  claim if result.status is :measuring(reading) { reading.mirror >= -60_000 }

  // When the clock calls, a bake begins in that very second, unless the time is passed over.
  claim if chime == :bake_time and not passes_over(old @journal, sample) {
    result.status is :cleaning and @cleaning_streak() == 1
  }

  // So does a four-hour bake that's moved to an hour before the clock's time.
  claim if chime == :hour_to_go and moves_bake(old @journal, sample) {
    result.status is :cleaning and @cleaning_streak() == 1
  }

  // The age is that of the last finished bake, and is never more than a freeze past four hours.
  claim (@bake_age() is not none) == is_at_work(result.status)
  claim if @bake_age() is some(age) {
    age <= oldest_bake_age() and is_undisturbed_since_bake(@journal, @journal.size - age)
  }

  // It starts at 1 when a bake finishes, and goes up a second at a time.
  claim if @bake_age() is some(age) { age == ((old self).bake_age() else 0) + 1 }

  // If the four-hour bake is due within the hour, either chime ends the wait for it: a bake begins,
  // or else a sensor's fault does.
  claim if chime is :bake_time | :hour_to_go and (old self).bake_age() is some(age) {
    if 3 * 3600 < age < 4 * 3600 { @bake_age() is none }
  }

  // Cleaning never goes on for more than 90 seconds in a row.
  claim @cleaning_streak()
    == if result.status is :cleaning { (old self).cleaning_streak() + 1 } else { 0 }
  claim @cleaning_streak() <= 90

  // A sensor's fault, or a failed bake, turns the cooler off.
  claim if result.status is :fault(fault) and fault != :out_of_reach { result.drive == 0 }

  // The mirror is never heated or cooled blind.
  claim if sample.mirror is none {
    result.drive == 0 and result.status is :fault(:no_thermometer)
  }

  output = @machine.step(sample, chime)
  @journal = proof_only(@journal + [Entry { sample, status: output.status }])
  output
}

// A time that's passed over leaves no trace, so it can't be made up later, or move a bake or a
// retry. Nor does the chime an hour before, unless it moves the four-hour bake.
//
// Nothing calls this. It's here only to carry the proof, which has to compare two steps, and a
// claim can't take a step by itself.
pub fn ignores_chime(controller: Controller, sample: Sample, chime: Chime) -> ProofOnly<Bool> {
  claim if chime == :bake_time and passes_over(controller.journal, sample) { result }
  claim if chime == :hour_to_go and not moves_bake(controller.journal, sample) { result }

  var called = copy controller.machine, left_alone = copy controller.machine
  is_same_output = called.step(sample, chime) == left_alone.step(sample, :quiet)
  proof_only(is_same_output and identical(called, left_alone))
}

fn Machine.step(edit self, sample: Sample, chime: Chime) -> Output {
  second = observation.from_sample(sample, @dry_beam)
  @window.observe(second)
  @evidence.observe(second)
  @air.observe(sample.air)
  @regulator.observe(second, @evidence.label())

  if @stage is :baking(so_far) and sample.mirror is some(mirror) {
    @stage = :baking(so_far.after(mirror, sample.beam))
  }

  if @due_change(sample, second, chime) is some(change) { @apply(change, sample) }
  @thinning.observe(second)
  output = @act(sample, second)
  if output.status is :measuring(_) { @reach.note_reading() }
  @in_stage = tick(@in_stage)
  @since_bake = tick(@since_bake)
  @freezes.end_second()
  output
}

// Decides how the stage changes in this second, if it does.
fn Machine.due_change(self, sample: Sample, second: Observation?, chime: Chime) -> Change? {
  if sample.mirror is none { return :rest_begins(:no_thermometer) }
  is_called_to_bake = chime.calls_for_bake(@since_bake)
  match @stage {
    :baking(so_far) => {
      if so_far.is_done() { return :bake_finishes }
      if @in_stage >= bake.longest_seconds { return :rest_begins(so_far.fault()) }
    }
    :regulating => {
      seen = second else return :rest_begins(:dark_beam)
      if is_called_to_bake or @since_bake >= bake.interval_seconds { return :bake_begins }
      if @thinning.calls_for_bake(@reach.is_lost) { return :bake_begins }
      if @freezes.should_begin(seen, @evidence.label(), @regulator) { return :freeze_begins }
    }
    :freezing => {
      if is_dark(sample) { return :rest_begins(:dark_beam) }
      if is_called_to_bake { return :bake_begins }
      if @evidence.label() == :frost { return :freeze_works }
      if @in_stage >= freeze.longest_seconds { return :freeze_is_given_up }
    }
    // Anything may have settled on the mirror meanwhile, so the way out is through a bake.
    :resting(fault) => {
      has_cleared = fault == :no_thermometer or (fault == :dark_beam and not is_dark(sample))
      if has_cleared or @in_stage >= retry_seconds { return :bake_begins }
    }
  }

  none
}

fn is_dark(sample: Sample) -> Bool { sample.beam < dimmest_beam }

// Each rule that keeps timers of its own is told of the change, and decides what to reset.
fn Machine.apply(edit self, change: Change, sample: Sample) {
  @thinning.note(change, was_out_of_reach: @reach.is_lost)
  @freezes.note(change)
  @reach.note(change)
  if change is :bake_finishes {
    @dry_beam = sample.beam
    @since_bake = 0
  }

  @in_stage = 0
  @stage = match change {
    :bake_begins => :baking(Bake(starts_dark: is_dark(sample)))
    :bake_finishes | :freeze_works | :freeze_is_given_up => :regulating
    :freeze_begins => :freezing
    :rest_begins(fault) => :resting(fault)
  }
}

// This and `regulating_status` are inline because a call of either adds 2% to the work of a run.
inline fn Machine.act(edit self, sample: Sample, second: Observation?) -> Output {
  proved require @stage is :resting(_) or sample.mirror is not none
  proved require @stage is :resting(_) | :baking(_) or second is not none

  match @stage {
    :resting(fault) => Output { drive: @thermostat.rest(), status: :fault(fault) }
    :baking(_) => {
      drive = @thermostat.drive_toward(bake.setpoint, sample.mirror else never)
      Output { drive, status: :cleaning }
    }
    :freezing => {
      drive = @thermostat.drive_toward(freeze.setpoint, sample.mirror else never)
      Output { drive, status: :settling }
    }
    :regulating => {
      seen = second else never
      label = @evidence.label()
      setpoint = @setpoint(seen, label)
      @reach.observe(seen, setpoint, @since_bake)
      drive = @thermostat.drive_toward(setpoint, seen.mirror)
      Output { drive, status: @regulating_status(seen, label, sample.air) }
    }
  }
}

fn Machine.setpoint(self, seen: Observation, label: Label) -> Temperature {
  if seen.film < certain_film { return coldest_setpoint }  // Cool until mist forms.
  wanted = @regulator.setpoint(seen.film, label)
  is_capped = wanted > ice_ceiling and @freezes.should_keep_ice(label, @regulator)
  if is_capped { ice_ceiling } else { wanted }
}

inline fn Machine.regulating_status(
  self,
  seen: Observation,
  label: Label,
  air: Temperature,
) -> Status {
  if @reach.is_lost { return :fault(:out_of_reach) }

  // In very dry air, the film changes so slowly that a stuck mirror looks steady without being in
  // balance.
  if not @reach.has_stayed_in_control() or not @window.is_steady() { return :settling }

  // The second that ended the bake was measured against the old dry beam, so it can't count.
  if @since_bake < steadiness.required_seconds { return :settling }
  if not @air.is_calm() { return :settling }

  // A steady mirror may still wander by 0.1 degrees, which alone is about 1% of the vapor.
  if not @regulator.is_in_balance(seen.mirror, label) { return :settling }
  :measuring(Reading(label, seen.mirror, air))
}
