// Converts between the calendar's minutes and the times that the API reads and writes. A time with
// seconds is rounded in whichever direction books less.
import json { Json }
import time { Timestamp }
import ./refusals { bad_field }
import ./spans { Minute, Span }

const last_minute = time.max_millis / 60_000

// The minute that has begun at this moment.
pub fn minute_of(moment: Moment) -> Minute {
  claim micros_at(result) <= moment.micros() < micros_at(result + 1)

  moment.seconds().floor_div(60)
}

spec fn micros_at(minute: Minute) -> Int { minute * 60_000_000 }

pub fn moment_of(minute: Minute) -> Moment { Moment.from_seconds(minute * 60) }

pub fn timestamp_of(minute: Minute) -> Timestamp { Timestamp.of(moment_of(minute)) }

// The first minute that begins at or after a time which was sent in `field`.
pub fn minute_from(sent: Timestamp, field: Str) -> Minute {
  claim if succeeds {
    micros_at(result - 1) < sent.moment().micros() <= micros_at(result)
  }

  minute = minute_of(sent.moment().round_up(1m))
  if minute > last_minute { fail bad_field(field, "can't be after 9999-12-31T23:59:00Z") }

  minute
}

pub data Period is Json { from: Timestamp, until: Timestamp }

pub fn Period.new(span: Span) -> Period {
  Period { from: timestamp_of(span.start), until: timestamp_of(span.end) }
}

// Every minute that the period touches. `field` is where its end was sent.
pub fn Period.span(self, field: Str) -> Span {
  claim if succeeds {
    micros_at(result.start) <= @from.moment().micros() < micros_at(result.start + 1)
      and micros_at(result.end - 1) < @until.moment().micros() <= micros_at(result.end)
  }

  if @until <= @from { fail bad_field(field, "must be after from") }

  Span { start: minute_of(@from.moment()), end: minute_from(@until, field) }
}
