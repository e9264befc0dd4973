import ../tests/samples { csv }
import ./jobs { findings_of, new_job }

const wide = 100_000

fn jobs_of(sizes: [u8]) -> List<Job> {
  List.filled_by(sizes.size, k => new_job(k * 256, k * 256 + sizes[k], :summarize(csv)))
}

fn run_all(jobs: [Job]) -> List<Outcome> { jobs.map(job => job.run("a".repeat(job.size))) }

// The number of jobs in each round, if there are `count` alike and the budget has room for `room`.
fn rounds_of(count: Size, room: Size, width: Size) -> List<Size> {
  jobs = jobs_of(List.filled(count, u8(9)))
  var rounds = List<Size>()
  _ = run_in_rounds(jobs, width, room * working_space_of(jobs[0], width), round => {
    rounds.push(round.size)
    run_all(round)
  })

  rounds
}

expect rounds_of(3, each(0, 1), wide) == [1, 1, 1]
expect rounds_of(7, 3, wide) == [3, 3, 1]
expect rounds_of(14, 7, wide) == [4, 4, 6]
expect rounds_of(7, 7, wide) == [7]
expect rounds_of(7, 0, 16_384) == [7]

test "rounds keep to the budget, and give the outcomes of one pass" (sizes: [u8], room: u8) {
  (jobs, budget) = (jobs_of(sizes), Int(room) * 10 * wide)
  outcomes = run_in_rounds(jobs, wide, budget, round => {
    expect round.size == 1 or round.sum(job => working_space_of(job, wide)) <= budget
    run_all(round)
  })

  expect findings_of(jobs, outcomes) == findings_of(jobs, run_all(jobs))
}

test "the budget grows with the part of the file that's kept" {
  shape = Shape { dialect: csv, width: 1 << 20 }
  expect budget_for(2 << 30, shape) == 3 << 29 and budget_for(1 << 40, shape) == 1 << 38
  expect budget_for(1 << 40, Shape { ..shape, chosen: [7] }) == 3 << 29
}
