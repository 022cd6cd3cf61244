const busy: List<Span> = [
  Span { start: 50, end: 60 },
  Span { start: 10, end: 40 },
  Span { start: 20, end: 30 },
]

test "an opening may touch what's busy on either side" {
  within = Span { start: 0, end: 100 }
  expect earliest_opening(within, 10, busy) == 0
  expect earliest_opening(Span { start: 1, end: 100 }, 10, busy) == 40
  expect earliest_opening(within, 11, busy) == 60
  expect earliest_opening(within, 40, busy) == 60
  expect earliest_opening(within, 41, busy) is none
}

expect gaps(Span { start: 15, end: 70 }, busy)
  == [Span { start: 40, end: 50 }, Span { start: 60, end: 70 }]
