import ./query { Place }

test "a filter that's a bound passes a value just if its setting reaches that value's" {
  place = Place { node: 0, column: 0 }
  filter = Filter { place, comparison: each(Comparison.all), code: each(1..4) }
  expect (side_of_filter(filter) is none) == (filter.comparison is :equals | :differs)

  side = side_of_filter(filter) else return
  for code in 1..5 {
    expect filter.passes(code) == (side.setting_for(code) <= side.setting_of(filter))
  }
}

test "a count that's a bound passes a tally just if its setting reaches that tally's" {
  (test, number) = (each(Test.all), Size(each(1..4)))
  expect (side_of_test(test) is none) == (test is :not_exists | :exactly)

  side = side_of_test(test) else return
  expect side.value_at(side.setting_for(number)) == number
  for tally in 0..5 {
    expect test.passes(number, tally) == (side.setting_for(tally) <= side.setting_for(number))
  }
}
