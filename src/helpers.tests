// Times for tests, in hours from an arbitrary start.
import ./window { Window }

pub fn hour(n: Int) -> Moment { Moment.epoch() + 1h * n }

pub fn hours(from: Int, until: Int) -> Window { Window { from: hour(from), until: hour(until) } }
