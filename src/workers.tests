test "a summer worker nurses for 10 days, builds for 9 and forages for 21" {
  var workers = Workers.of_all_ages(0), days = [0; 3]
  workers.pass_night(10, 1)
  while workers.count() > 0 {
    for job in Job.all { days[Int(job)] += workers.doing(job) }
    workers.pass_night(10, 0)
  }

  expect days == [10, 9, 21]
}

test "old bees feed fewer larvae than nurses do" {
  var workers = Workers.of_all_ages(0)
  workers.pass_night(0, 20)
  expect workers.max_larvae() == 20
  workers.pass_night(builder_wear, 0)
  expect workers.max_larvae() == 5
}

test "the oldest are lost first" {
  var workers = Workers.of_all_ages(40)
  workers.lose_oldest(21)
  expect Job.all.map(job => workers.doing(job)) == [10, 9, 0]
}

test "a swarm takes half of the workers in each job" {
  var workers = Workers.of_all_ages(80)
  expect workers.lose_half() == 40
  expect Job.all.map(job => workers.doing(job)) == [10, 9, 21]
}
