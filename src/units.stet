// Lengths of time, in microseconds unless a name says otherwise, and facts of the calendar.

pub const second = 1_000_000
pub const day = 86_400 * second

// The calendar runs for ten thousand years, so no real length of time is longer.
pub const calendar_seconds = 10_000 * 366 * 86_400

// Lines are often written this far out of order, so such a fall shows neither a reboot nor a change
// of the clocks.
pub const max_jitter = second

// A year that has every date, for checking a stamp whose own year is missing.
pub const any_leap_year = 2000
