// The names, amounts and times that the other modules share.

pub const max_units = 1_000_000_000_000
pub const day_ms = 86_400_000

// A cost, a limit, or what's left of a limit.
pub type Units = Int where 0 <= it <= max_units

// Milliseconds since the start of 1970 in UTC, up to the end of the year 9999.
pub type Instant = Int where 0 <= it < 253_402_300_800_000

// The time of a save by the server's clock, and how far the machine's date had been put ahead of
// that.
pub data SaveTime { at: Instant, date_ahead_ms: Size = 0 }

// A length of time in milliseconds.
pub type Period = Int where 1 <= it <= 366 * day_ms

// How many entries a table may hold.
pub type Capacity = Int where 1 <= it

pub const default_capacity = 1_000_000

// Names a user, a team, an action, a rule or a request.
pub type Name = Text where is_name(it), "must be 1 to 255 bytes, with no space or control character"

fn is_name(text: Str) -> Bool {
  1 <= text.size <= 255 and text.bytes.all(byte => byte > ' ' and byte != 0x7f)
}
