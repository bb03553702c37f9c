// The simulated hardware: a mirror on a cooler, with its film and its dirt. This stands for the
// real world, so it uses floats, and shares no code with the firmware's idea of it.
import random
import ./firmware/device { Drive, Sample, Temperature, full_drive }
import ./weather { Conditions }

// At full drive, the mirror ends up this many degrees from the air.
const cooling_reach = 65.0
const heating_reach = 170.0
const lag_seconds = 14.0

// A film is measured in pascal-seconds: what it gains in a second from a pascal of surplus vapor.
const film_that_halves_the_beam = 2300.0
const thickest_film = 50_000.0  // Any more drips or flakes off.

// Supercooled water may freeze at any moment, and at this temperature it has to.
const coldest_water = -38.0
const melting_seconds = 20

// Above this temperature, dirt burns off.
const burning_celsius = 70.0
const dirt_left_each_second = 0.8

pub type Mirror {
  pub readonly celsius: F64,
  pub readonly film: F64 = 0.0,
  pub readonly dirt: F64 = 0.0,  // This is an optical depth, so 0.01 takes about 1% of the beam.
  seconds_to_melt: Size = 0,     // This is 0 unless there's ice.
  rng: random.Rng,
}

pub fn Mirror.new(celsius: F64, seed: u64) -> Mirror { Mirror { celsius, rng: random.new(seed) } }

pub fn Mirror.has_ice(self) -> Bool { @seconds_to_melt > 0 }

// Reads the sensors, with their noise. Ice and water dim the beam alike.
pub fn Mirror.sample(edit self, conditions: Conditions) -> Sample {
  reflected = (-@dirt).exp() / (1.0 + @film / film_that_halves_the_beam)
  received = if conditions.mishap == :beam_blocked { 0.0 } else { reflected }

  // Off its scale, the thermometer gives no reading.
  mirror = Temperature.of(nearest(@celsius * 1000.0) + @rng.between(-3, 3))
  Sample {
    mirror: if conditions.mishap == :thermometer_dead { none } else { mirror },
    air: nearest(conditions.air_celsius * 1000.0),
    beam: nearest(received * 1_000_000.0) + @rng.below(8),
  }
}

fn nearest(x: F64) -> Int { x.round().to_int() else panic("the simulation stays finite") }

// Lets one second pass.
pub fn Mirror.advance(edit self, drive: Drive, conditions: Conditions) {
  reach = if drive < 0 { cooling_reach } else { heating_reach }
  power = if conditions.mishap == :cooler_dead { 0.0 } else { F64(drive) / F64(full_drive) }
  change = (conditions.air_celsius + power * reach - @celsius) / lag_seconds
  @condense(@celsius + change / 2.0, vapor_pascals(conditions))
  @celsius += change
  @freeze_or_melt()

  @dirt += conditions.dirt_percent_per_day / (100.0 * 86_400.0)
  if @celsius > burning_celsius { @dirt *= dirt_left_each_second }
}

fn Mirror.condense(edit self, mean_celsius: F64, vapor: F64) {
  is_frozen = @has_ice() and mean_celsius < 0.0
  saturated = if is_frozen {
    pascals_over_ice(mean_celsius)
  } else {
    pascals_over_water(mean_celsius)
  }

  @film = (@film + vapor - saturated).clamp(0.0, thickest_film)
}

fn Mirror.freeze_or_melt(edit self) {
  if @film == 0.0 {
    @seconds_to_melt = 0
  } else if @celsius > 0.0 {
    @seconds_to_melt = max(@seconds_to_melt - 1, 0)
  } else if @has_ice() or @rng.chance(chance_of_freezing(@celsius)) {
    @seconds_to_melt = melting_seconds
  }
}

// In one second. Water lasts for hours at -10 degrees, and for seconds at -30.
fn chance_of_freezing(celsius: F64) -> F64 {
  if celsius <= coldest_water { 1.0 } else { ((coldest_water - celsius) / 3.0).exp() }
}

pub fn vapor_pascals(conditions: Conditions) -> F64 {
  pascals_over_water(conditions.air_celsius) * conditions.humidity_percent / 100.0
}

// The Magnus formulas for saturated vapor.
fn pascals_over_water(celsius: F64) -> F64 { 611.2 * (17.62 * celsius / (243.12 + celsius)).exp() }
fn pascals_over_ice(celsius: F64) -> F64 { 611.2 * (22.46 * celsius / (272.62 + celsius)).exp() }
