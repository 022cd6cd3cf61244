import time

fn at(text: Str) -> Int {
  times.minute_of(time.parse("{text}:00Z") else panic("not a time"))
}

fn span(from: Str, until: Str) -> Span { Span { start: at(from), end: at(until) } }

fn on_duty(zone: Str, shifts: List<Shift>, within: Span, away: List<Span> = []) -> List<Span> {
  spans.gaps(within, Hours { zone, shifts, away }.off_duty(within))
}

test "hours follow the person's clocks into summer time" {
  office = Shift { days: [:mon, :fri], from: "09:00", until: "17:00" }
  expect on_duty("America/New_York", [office], span("2027-03-11T00:00", "2027-03-17T00:00"))
    == [span("2027-03-12T14:00", "2027-03-12T22:00"), span("2027-03-15T13:00", "2027-03-15T21:00")]
}

test "a night shift runs into the next week, and joins the shift that follows it" {
  night = Shift { days: [:sun], from: "22:00", until: "06:00" }
  morning = Shift { days: [:mon], from: "06:00", until: "08:00" }
  expect on_duty("UTC", [morning, night], span("2027-03-01T01:00", "2027-03-09T00:00"))
    == [span("2027-03-01T01:00", "2027-03-01T08:00"), span("2027-03-07T22:00", "2027-03-08T08:00")]
}

test "someone who's always on call is off only while they're away" {
  always = Shift { days: Weekday.all, from: "02:30", until: "02:30" }
  away = span("2027-06-01T00:00", "2027-06-15T00:00")
  expect on_duty("Europe/Berlin", [always], span("2027-01-01T00:00", "2028-01-01T00:00"), [away])
    == [span("2027-01-01T00:00", "2027-06-01T00:00"), span("2027-06-15T00:00", "2028-01-01T00:00")]
}

expect ["00:00", "23:59"].all(text => minutes_in(text) is not none)

expect ["", "9:00", "24:00", "12:60", "+1:00", "12.30", "é:00"].all(
  text => minutes_in(text) is none
)

type HalfHour = Int where 0 <= it < 48

fn clock_time(half_hour: HalfHour) -> ClockTime {
  "{(half_hour / 2).zero_pad(2)}:{(half_hour % 2 * 30).zero_pad(2)}"
}

// These change their clocks by an hour at night, at midnight, by half an hour, and never.
table Place     | zone: Str             | week_of_change: Str {
  berlin_spring | "Europe/Berlin"       | "2027-03-24T00:00"
  berlin_autumn | "Europe/Berlin"       | "2027-10-27T00:00"
  santiago      | "America/Santiago"    | "2027-04-01T00:00"
  lord_howe     | "Australia/Lord_Howe" | "2027-09-29T00:00"
  kathmandu     | "Asia/Kathmandu"      | "2027-03-01T00:00"
}

test "a person is on duty just while their clock shows a time in a shift" (
  place: Place,
  shifts: List<(Weekday, HalfHour, HalfHour)>,
) {
  zone = tzdata.load(place.zone) else panic("no such zone")
  week = Span { start: at(place.week_of_change), end: at(place.week_of_change) + 7 * 1_440 }
  off_duty = Hours {
    zone: place.zone,
    shifts: shifts.map(((day, from, until)) => {
      Shift { days: [day], from: clock_time(from), until: clock_time(until) }
    }),
    away: [],
  }.off_duty(week)

  for minute in week.start..week.end by 15 {
    clock = zone.to_local(times.moment_of(minute))
    today = Weekday.all[clock.date.weekday() - 1]
    yesterday = Weekday.all[(clock.date.weekday() + 5) % 7]
    now = clock.time.hour * 2 + clock.time.minute / 30
    is_on_duty = shifts.any(((day, from, until)) => {
      if from < until {
        day == today and from <= now < until
      } else {
        (day == today and from <= now) or (day == yesterday and now < until)
      }
    })

    expect off_duty.any(off => off.start <= minute < off.end) == not is_on_duty
  }
}
