// One cleaning: the mirror is heated until the beam stops getting brighter, and no longer.
must not panic

import ./device { Light, Temperature }
import ./journal { Entry, is_hot_and_level }
import ./observation { dimmest_beam }
import ./status { Fault }

pub const setpoint = 80_000
pub const longest_seconds = 90

// In this time even the fastest dirt stays below `observation.certain_film`.
pub const interval_seconds = 4 * 3600

// The clock's call for a bake is passed over until this long after the last one finished.
pub const spacing_seconds = 30 * 60

// What the station's clock says in one second: that it's one of its times for a bake, that one is
// exactly `notice_seconds` away, or neither.
pub type Chime = bake_time | hour_to_go | quiet
pub const notice_seconds = 3600

// Whether the chime starts a bake, this long after the last one finished. A four-hour bake that
// would be due in the hour before the clock's time is brought forward, so as not to pass it over.
pub fn Chime.calls_for_bake(self, since_bake: Int) -> Bool {
  match self {
    :bake_time => since_bake >= spacing_seconds
    :hour_to_go => interval_seconds - notice_seconds < since_bake < interval_seconds
    :quiet => false
  }
}

const hot_enough = 75_000
const plateau_seconds = 5
const plateau_counts = 200

pub type Bake {
  plateau: Light = 0,
  seconds_level: Seconds = 0,  // How long the hot mirror's beam has stayed near the plateau.
  was_dark: Bool = false,      // Whether the beam was dark in any of its seconds.
}

type Seconds = Int where 0 <= it <= plateau_seconds

// The bake has yet to see a sample, or its plateau and its count are those of the latest seconds.
pub spec fn Bake.agrees_with(self, journal: [Entry]) -> Bool {
  start = journal.size - 1 - @seconds_level
  if @plateau == 0 and @seconds_level == 0 { return true }
  @seconds_level < plateau_seconds
    and start >= 0
    and journal[start].sample.beam == @plateau
    and (every i in start..journal.size { journal[i].status is :cleaning })
    and every i in start + 1..journal.size { is_hot_and_level(journal[i].sample, @plateau) }
}

pub fn Bake.new(starts_dark: Bool = false) -> Bake { Bake { was_dark: starts_dark } }

pub fn Bake.after(self, mirror: Temperature, beam: Light) -> Bake {
  is_dark = beam < dimmest_beam
  if mirror < hot_enough or is_dark or (beam - @plateau).abs() > plateau_counts {
    return Bake { plateau: beam, was_dark: @was_dark or is_dark }
  }

  Bake { ..self, seconds_level: min(@seconds_level + 1, plateau_seconds) }
}

pub fn Bake.is_done(self) -> Bool { @seconds_level == plateau_seconds }

// The fault of a bake that has run out of time. One that couldn't see throughout has had no fair
// try, even if the beam is back by now.
pub fn Bake.fault(self) -> Fault {
  if @was_dark { :dark_beam } else { :bake_failed }
}
