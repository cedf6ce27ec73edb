// Stretches of time, and how times are read and written.
import time

// It includes `from` and not `until`, so at a shift change exactly one of the two shifts is on.
pub data Window { from: Moment, until: Moment } where from < until

pub fn Window.between(from: Moment, until: Moment) -> Window? {
  if from < until { Window { from, until } } else { none }
}

pub fn Window.has(self, moment: Moment) -> Bool { @from <= moment < @until }

pub fn Window.is_over(self, now: Moment) -> Bool { @until <= now }

pub fn Window.rest(self, now: Moment) -> Window? {
  claim (result is none) == (@until <= now)
  claim if result is some(rest) {
    every moment: Moment {
      rest.has(moment) == (now <= moment and @from <= moment < @until)
    }
  }

  Window.between(max(@from, now), @until)
}

pub fn Window.overlaps(self, other: Window) -> Bool { @from < other.until and other.from < @until }

pub fn Window.shared_with(self, other: Window) -> Window? {
  Window.between(max(@from, other.from), min(@until, other.until))
}

pub fn Window.format(self) -> Text { "{format_time(@from)} {format_time(@until)}" }

// The rota's times are all whole seconds.
pub fn current_time() -> Moment { Clock.now().round_down(1s) }

pub fn format_time(moment: Moment) -> Text { time.format(moment).replace(".000Z", "Z") }

// Reads "now", a time from now such as "+90m", or an RFC 3339 time with its offset.
pub fn parse_time(word: Str, now: Moment) -> Moment? {
  if word == "now" { return now }
  moment = if word.starts_with("+") {
    now + try time.parse_duration(word)
  } else {
    try time.parse(word)
  }

  if moment == moment.round_down(1s) and moment.ms() <= time.max_millis { moment } else { none }
}
