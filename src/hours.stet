// A person's working hours, and the spans in which they couldn't roll a release back.
import json { Json }
import tzdata
import ./spans { Span }
import ./times

const minutes_per_day = 1_440

pub type Weekday = mon | tue | wed | thu | fri | sat | sun

pub type ClockTime = Text where minutes_in(it) is not none, "must be a time from 00:00 to 23:59"

fn minutes_in(clock_time: Str) -> Int? {
  if clock_time.size != 5 or clock_time[2] != ':' { return none }
  hour = try clock_time.bytes[..2].parse_digits(10)
  minute = try clock_time.bytes[3..].parse_digits(10)
  if hour < 24 and minute < 60 { Int(hour * 60 + minute) } else { none }
}

pub type Weekdays = List<Weekday> where 1 <= it.size <= 7, "must have 1 to 7 days"

// A shift begins on each of its days. If `until` isn't after `from`, it ends on the next day.
pub data Shift is Json { days: Weekdays, from: ClockTime, until: ClockTime }

// The shifts are on the clocks of `zone`, which is an IANA name. `away` overrides them.
pub data Hours { zone: Text, shifts: List<Shift>, away: List<Span> }

// Spans that cover each minute of `within` in which the person is off duty.
pub fn Hours.off_duty(self, within: Span) -> List<Span> {
  zone = tzdata.load(@zone) else panic("a zone is checked before it's saved")

  // Go from one change of the clocks to the next. A person is then on duty just while their clock
  // shows a time in a shift, even if it shows that time twice or skips some of it.
  var on_duty = List<Span>(), start = within.start
  while start < within.end {
    moment = times.moment_of(start)
    end = match zone.next_change(moment) {
      some(change) => min(times.minute_of(change.round_up(1m)), within.end)
      none => within.end
    }

    offset = zone.offset_at(moment).seconds / 60
    for shift in @shifts { on_duty.append(shift.spans(Span { start, end }, offset)) }
    start = end
  }

  spans.gaps(within, on_duty) + @away
}

// The parts of `within` that this shift covers, on clocks that are `offset` minutes ahead of UTC.
fn Shift.spans(self, within: Span, offset: Int) -> List<Span> {
  from = minutes_in(@from) else panic("a ClockTime is valid")
  until = minutes_in(@until) else panic("a ClockTime is valid")
  length = if until > from { until - from } else { until - from + minutes_per_day }

  var found = List<Span>()
  day_before = (within.start + offset).floor_div(minutes_per_day) - 1
  for day in day_before..=(within.end + offset).floor_div(minutes_per_day) {
    begins = day * minutes_per_day + from - offset
    span = Span { start: max(begins, within.start), end: min(begins + length, within.end) }
    if @days.has(weekday_of(day)) and span.start < span.end { found.push(span) }
  }

  found
}

// Day 0, the first of 1970, was a Thursday.
fn weekday_of(day: Int) -> Weekday { Weekday.all[(day + 3).floor_mod(7)] }
