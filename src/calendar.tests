test "the year runs from April to March, and then starts again" {
  expect Month.all.sum(month => month.days) == days_in_year
  expect date(0).text() == "1 April" and year(0) == 1
  expect date(29).text() == "30 April" and date(30).text() == "1 May"
  expect date(364).text() == "31 March" and year(364) == 1
  expect date(365).text() == "1 April" and year(365) == 2
}

test "the usual temperature never jumps" {
  for day in 0..days_in_year {
    expect (usual_celsius(day + 1) - usual_celsius(day)).abs() <= 1
  }
}
