must not panic

// Seconds since something happened. It stops at a day, which is longer than any wait.
pub type Timer = Int where 0 <= it <= long_ago
pub const long_ago = 86_400

pub fn tick(timer: Timer) -> Timer { min(timer + 1, long_ago) }
