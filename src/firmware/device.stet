// All that passes between the firmware and the hardware: once a second, a Sample comes in and a
// Drive goes out. Everything is in fixed point.

// Thousandths of a degree Celsius.
pub type Temperature = Int where -100_000 <= it <= 100_000

// The reflected beam, in counts. A clean, dry mirror gives about a million.
pub type Light = Int where 0 <= it < 1 << 20

// The cooler's current. It cools below zero, and heats above.
pub type Drive = Int where -full_drive <= it <= full_drive
pub const full_drive = 32_767

pub data Sample {
  mirror: Temperature?,  // This is none while the mirror's thermometer is out.
  air: Temperature,
  beam: Light,
}
