// Runs a wide file's jobs a few at a time. Each is a batch of some 256 very long rows, so one for
// every core could take many times the table's memory.

import ./jobs { Job, Outcome }
import ./rows { Shape }
import ./spans { batch_rows }

// A file with no more columns than a spreadsheet has each pass run whole, so no core waits.
const max_ordinary_width = 16_384

const least_budget = 1536 << 20

// The working space that the jobs of one round may take, for a file of `size` bytes. It grows with
// the part of the file that's kept, so that a table that dwarfs it still gets many cores.
pub fn budget_for(size: Size, shape: Shape) -> Int {
  max(least_budget, size / shape.width * shape.kept() / 4)
}

// Returns what `run(jobs)` would, but may give it the jobs in several rounds.
pub fn run_in_rounds<E>(
  jobs: [Job],
  width: Size,
  budget: Int,
  run: fn([Job]) -> List<Outcome> fails E,
) -> List<Outcome> {
  if width <= max_ordinary_width { return run(jobs) }

  var outcomes = List<Outcome>(), done: Size = 0
  while done < jobs.size {
    decreases jobs.size - done

    count = round_size(jobs[done..], width, budget)
    outcomes.append(run(jobs[done..done + count]))
    done += count
  }

  outcomes
}

// How many of the first jobs may run at once.
fn round_size(jobs: [Job], width: Size, budget: Int) -> Size {
  require not jobs.is_empty()

  var total = 0
  for count, job in jobs {
    total += working_space_of(job, width)
    if total <= budget { continue }

    // A fifth job would keep three of four cores waiting.
    return if count < 4 { max(count, 1) } else { count - count % 4 }
  }

  jobs.size
}

// About how much a job takes as it runs. That's its bytes and a copy without the quoting, two
// 32-bit offsets for each field, and those of the 16 rows that a Grid has at least.
fn working_space_of(job: Job, width: Size) -> Int {
  2 * job.size + 8 * min(job.size, batch_rows * width) + 64 * width
}
