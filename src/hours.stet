// A person's working hours, and the spans in which they couldn't roll a release back.
import json { Json }
import tzdata
import zone { Zone }
import ./spans { Minute, Span, covers, is_clear }
import ./times

const minutes_per_day = 1_440

pub type Weekday = mon | tue | wed | thu | fri | sat | sun

pub type ClockTime = Text where minutes_in(it) is not none, "must be a time from 00:00 to 23:59"

fn minutes_in(clock_time: Str) -> Int? {
  claim if result is some(minutes) {
    digit = clock_time.bytes.map(c => Int(c) - '0')
    minutes < 1_440 and 0 <= minutes == 600 * digit[0] + 60 * digit[1] + 10 * digit[3] + digit[4]
  }

  if clock_time.size != 5 or clock_time[2] != ':' { return none }
  hour = try clock_time.bytes[..2].parse_digits(10)
  minute = try clock_time.bytes[3..].parse_digits(10)
  if hour < 24 and minute < 60 { Int(hour * 60 + minute) } else { none }
}

pub type Weekdays = List<Weekday> where 1 <= it.size <= 7, "must have 1 to 7 days"

// A shift begins on each of its days. If `until` isn't after `from`, it ends on the next day.
pub data Shift is Json { days: Weekdays, from: ClockTime, until: ClockTime }

// The shifts are on the clocks of `zone`, which is an IANA name. `away` overrides them.
pub data Hours { zone: Text, shifts: List<Shift>, away: List<Span> }

// Whether the person is there for every minute from `start` up to `end`.
pub spec fn Hours.is_on_duty(self, start: Minute, end: Minute) -> Bool {
  opaque
  is_clear(start, end, @away)
    and if tzdata.load(@zone) returns loaded {
      loaded is some(zone)
        and every minute in start..end { is_in_a_shift(@shifts, clock_at(zone, minute)) }
    }
}

// What a clock in the zone shows, as minutes since it showed the start of 1970.
spec fn clock_at(zone: Zone, minute: Minute) -> Int {
  seconds = max(-576_460_752_304, min(minute * 60, 576_460_752_303))  // the range of a Moment
  minute + zone.offset_at(Moment.from_seconds(seconds)).seconds / 60
}

spec fn is_in_a_shift(shifts: [Shift], clock: Int) -> Bool {
  any shift in shifts { shift.includes(clock) }
}

spec fn Shift.includes(self, clock: Int) -> Bool {
  (some(from), some(until)) = (minutes_in(@from), minutes_in(@until)) else return false
  (day, time) = (clock.floor_div(1_440), clock.floor_mod(1_440))
  if from < until {
    @begins_on(day) and from <= time < until
  } else {
    (@begins_on(day) and from <= time) or (@begins_on(day - 1) and time < until)
  }
}

spec fn Shift.begins_on(self, day: Int) -> Bool {
  any weekday in @days { (day - first_monday - Int(weekday)).floor_mod(7) == 0 }
}

const first_monday = 4  // 1970-01-05

// Spans that cover each minute of `within` in which the person is off duty.
pub fn Hours.off_duty(self, within: Span) -> List<Span> {
  claim every start in within.start..within.end {
    every end in start + 1..=within.end { is_clear(start, end, result) == @is_on_duty(start, end) }
  }

  zone = tzdata.load(@zone) else panic("a zone is checked before it's saved")

  // Go from one change of the clocks to the next. A person is then on duty just while their clock
  // shows a time in a shift, even if it shows that time twice or skips some of it.
  var on_duty = List<Span>(), start = within.start
  while start < within.end {
    invariant within.start <= start
    invariant every minute: Int {
      covers(on_duty, minute)
        == (within.start <= minute < start and is_in_a_shift(@shifts, clock_at(zone, minute)))
    }

    moment = times.moment_of(start)
    end = match zone.next_change(moment) {
      some(change) => min(times.minute_of(change.round_up(1m)), within.end)
      none => within.end
    }

    offset = zone.offset_at(moment).seconds / 60
    spec earlier = on_duty
    for at, shift in @shifts {
      invariant every minute: Int {
        covers(on_duty, minute)
          == (covers(earlier, minute)
            or (start <= minute < end and is_in_a_shift(@shifts[..at], minute + offset)))
      }

      on_duty.append(shift.spans(Span { start, end }, offset))
    }

    start = end
  }

  between_shifts = spans.gaps(within, on_duty)

  prove every from in within.start..within.end {
    every until in from + 1..=within.end {
      is_clear(from, until, between_shifts + @away) == @is_on_duty(from, until)
    }
  } by {
    spans.clear_of_each_minute(from, until, between_shifts)
    prove is_clear(from, until, between_shifts + @away)
      == (is_clear(from, until, between_shifts) and is_clear(from, until, @away))
  }

  between_shifts + @away
}

// The parts of `within` that this shift covers, on clocks that are `offset` minutes ahead of UTC.
fn Shift.spans(self, within: Span, offset: Int) -> List<Span> {
  claim every minute: Int {
    covers(result, minute) == (within.start <= minute < within.end and @includes(minute + offset))
  }

  from = minutes_in(@from) else panic("a ClockTime is valid")
  until = minutes_in(@until) else panic("a ClockTime is valid")
  length = if until > from { until - from } else { until - from + minutes_per_day }

  var found = List<Span>()
  day_before = (within.start + offset).floor_div(minutes_per_day) - 1
  for day in day_before..(within.end + offset).floor_div(minutes_per_day) + 1 {
    invariant every minute: Int {
      covers(found, minute)
        == (within.start <= minute < within.end
          and @includes(minute + offset)
          and (minute + offset - from).floor_div(1_440) < day)
    }

    begins = day * minutes_per_day + from - offset
    span = Span { start: max(begins, within.start), end: min(begins + length, within.end) }
    if @days.has(weekday_of(day)) and span.start < span.end { found.push(span) }
  }

  found
}

// Day 0, the first of 1970, was a Thursday.
fn weekday_of(day: Int) -> Weekday { Weekday.all[(day + 3).floor_mod(7)] }
