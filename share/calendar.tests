test "a day begins at midnight in Japan" {
  midnight = time.parse("2027-02-28T15:00:00Z") else never
  expect "{today(midnight - 1ms)}" == "2027-02-28"
  expect "{today(midnight)}" == "2027-03-01"
}

test "a year runs from April to March" {
  months = months_of(2026)
  expect months.size == 12 and "{months[0]} {months[11]}" == "2026-04 2027-03"
  expect months.all(month => fiscal_year_of(month) == 2026)
  expect reporting_year(YearMonth { year: 2027, month: 4 }) == 2026
  expect reporting_year(YearMonth { year: 2027, month: 5 }) == 2027
}
