test "a day begins at midnight in Japan" {
  midnight = time.parse("2027-02-28T15:00:00Z") else never
  expect "{today(midnight - 1ms)}" == "2027-02-28"
  expect "{today(midnight)}" == "2027-03-01"
}
