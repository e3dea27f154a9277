// The adult workers, whose jobs change as they age.

// Wear is a worker's age, in tenths of a summer's day.
const builder_wear = 100
const forager_wear = 190
const life_wear = 400

const older_workers_per_nurse = 4

// Each day's egg is a larva for six days, so this leaves a nurse to spare.
const nurses_per_daily_egg = 7

pub type Job = nurse | builder | forager

fn job_at(wear: Size) -> Job {
  if wear < builder_wear { :nurse } else if wear < forager_wear { :builder } else { :forager }
}

// This has an item for each worker, the oldest first.
pub type Workers { wear: List<Size> }

pub fn Workers.of_all_ages(count: Size) -> Workers {
  Workers { wear: List.filled_by(count, at => (count - 1 - at) * life_wear / count) }
}

pub fn Workers.count(self) -> Size { @wear.size }

pub fn Workers.doing(self, job: Job) -> Size { @wear.count(wear => job_at(wear) == job) }

// The most larvae that these workers can feed in a day. A nurse feeds one, and older bees can stand
// in for nurses, as they must after winter.
pub fn Workers.max_larvae(self) -> Size {
  nurses = @doing(:nurse)
  nurses + (@count() - nurses) / older_workers_per_nurse
}

// The most eggs a day that the queen will lay for these workers to raise.
pub fn Workers.max_eggs(self) -> Size {
  claim (result == 0) == (4 * @doing(:nurse) + (@count() - @doing(:nurse)) < 28)

  @max_larvae() / nurses_per_daily_egg
}

// The number who will have died of old age after this much more wear.
pub fn Workers.worn_out_by(self, more_wear: Size) -> Size {
  @wear.count(wear => wear + more_wear >= life_wear)
}

pub spec fn Workers.foragers_after(self, more_wear: Int) -> Int {
  @wear.count(wear => 190 <= wear + more_wear < 400)
}

pub fn Workers.pass_night(edit self, more_wear: Size, emerged: Size) {
  claim @doing(:forager) == old @foragers_after(more_wear)
  claim @count() == old @count() - old @worn_out_by(more_wear) + emerged

  @wear.retain(wear => wear + more_wear < life_wear)
  @wear = @wear.map(wear => wear + more_wear)
  @wear.grow_by(emerged, 0)
}

pub fn Workers.lose_oldest(edit self, count: Size) {
  require count <= @count()

  @wear.remove_range(0, count)
}

// Removes half of the workers of every age, and returns how many that was.
pub fn Workers.lose_half(edit self) -> Size {
  claim result == old @count() / 2 and @count() == old @count() - result
  claim if result == 0 { self == old self }

  leaving = @count() / 2
  @wear = List.filled_by(@count() - leaving, at => @wear[2 * at])
  leaving
}
