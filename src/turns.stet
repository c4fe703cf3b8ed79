// Deals numbered jobs out to the cores, and lets each take its turn to finish.
import tasks

pub type Counts { dealt: Size, finished: Size }

pub fn Counts.new() -> Counts { Counts { dealt: 0, finished: 0 } }

fn Counts.deal(edit self) -> Size {
  @dealt += 1
  @dealt - 1
}

fn Counts.finish(edit self) { @finished += 1 }

fn Counts.finished_count(self) -> Size { @finished }

// Provide this around `cores.each`, and use it through the functions below.
pub locked port Jobs = Counts { deal, finish, finished_count }

const job_finished = tasks.Notify.new()

// A turn often comes sooner than a sleeping core could wake, so it looks this often first. Looking
// for longer keeps the reader of a pipe off the cores.
const looks_before_sleeping = 500

pub fn next_job() -> Size { Jobs.deal() }

// Waits until as many jobs have finished as come before this one. Returns false if another core has
// failed.
pub fn wait_for_turn(job: Size) -> Bool {
  for _ in 0..looks_before_sleeping {
    if Jobs.finished_count() == job { return true }
  }

  job_finished.wait_until(() => Jobs.finished_count() == job)
}

pub fn finish_job() {
  Jobs.finish()
  job_finished.wake_all()
}
