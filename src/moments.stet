// The two ends of time. A Moment is at most this many microseconds from 1970, which is about 18,000
// years, and its arithmetic stops there. The prelude sets that range, but has no name for it.
const max_micros = 1 << 59

pub const first_moment = Moment.checked_from_micros(-max_micros) else panic("it's in range")
pub const last_moment = Moment.checked_from_micros(max_micros) else panic("it's in range")

expect first_moment - 1us == first_moment and last_moment + 1us == last_moment
