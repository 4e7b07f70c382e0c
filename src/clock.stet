// Time, counted in whole seconds.
import time { Timestamp }

// A second, numbered from the start of 1970. The range holds every Moment.
pub type Second = Int where -(1 << 40) <= it <= 1 << 40

pub fn second_of(moment: Moment) -> Second { moment.seconds() }

pub fn timestamp(second: Int) -> Timestamp { Timestamp.of(Moment.from_seconds(second)) }
