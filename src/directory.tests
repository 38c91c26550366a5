fn hours_from(hour: Int) -> Hours { [Span { from: hour * 60, until: 1440 }] }

test "each weekday has its own hours, or else the usual ones" {
  offset = each(0..7)
  date = time.Date { year: 2027, month: 3, day: 1 + offset }  // March 1 is a Monday.
  usual = Landlord { hours: hours_from(9) }
  varied = Landlord {
    ..usual,
    monday: hours_from(0),
    tuesday: hours_from(1),
    wednesday: hours_from(2),
    thursday: hours_from(3),
    friday: hours_from(4),
    saturday: hours_from(5),
    sunday: hours_from(6),
  }

  expect usual.hours_on(date) == hours_from(9)
  expect varied.hours_on(date) == hours_from(offset)
  expect Landlord { ..usual, sunday: some([]) }.hours_on(date).is_empty() == (offset == 6)
}
