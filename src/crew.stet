// Shares numbered jobs among the cores.
import cores

pub port type JobList { taken: Size = 0, count: Size = 0 }

pub locked port Jobs = JobList

default Jobs = JobList {}

pub fn JobList.restart(edit self, count: Size) { self = JobList { count } }

// Returns the next job that nobody has taken.
pub fn JobList.next(edit self) -> Size? {
  if @taken < @count { replace(edit @taken, @taken + 1) } else { none }
}

// Calls `work` on up to `workers` cores, with that worker's number, and returns the results. Each
// call is to do `Jobs.next()` until there's none.
pub inline fn share<R: Copy + Owned, E: Copy>(
  workers: Size,
  job_count: Size,
  work: concurrent fn(Int) -> R fails E,
) -> ignorable List<R> {
  Jobs.restart(job_count)
  cores.map(List.filled_by(min(workers, job_count), worker => worker), work)
}

test "each job is done once" {
  job_count = each(0, 1, 50)
  done = share(each(1, 4), job_count, _ => {
    var jobs = List<Int>()
    while Jobs.next() is some(job) { jobs.push(job) }
    jobs
  })

  expect done.flatten().sorted() == List.filled_by(job_count, job => job)
}
