// The span that load is counted over. It's written out here, and not taken from bus.stet, so that a
// slip there can't change the tests too.
pub const week_seconds = 604_800
pub const week_micros = 604_800_000_000
