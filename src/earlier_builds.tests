import ./examples

test "a closed line goes by the arrival if the report that it names is from after that" {
  reported = Reading { day: examples.day("2024-03-01"), miles: 36_100 }
  expect without_later_report(reported, Reading { ..reported, miles: 36_101 }) == reported
  arrived = Reading { ..reported, miles: 36_099 }
  expect without_later_report(reported, arrived) == arrived
}
