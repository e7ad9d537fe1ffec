import ./samples { march, town }

test "a blackout covers its first and last day, and no others" {
  tax = town().departments[0]
  expect [2, 3, 4, 5].map(day => tax.is_blacked_out(march(day))) == [false, true, true, false]
}

test "weekends and holidays aren't working days" {
  office = Office { ..town(), start: march(4), weeks: 1, holidays: [march(8), march(6)] }
  expect office.working_days() == [march(4), march(5), march(9), march(10)]
}
