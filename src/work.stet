// Exact arithmetic on a short line can take a long time, so it's kept off the core that serves the
// other callers.
import cores
import tasks
import ./refusal { Refusal }

const request_limits: tasks.Limits = tasks.Limits { cpu: :total(10s), memory: 256 << 20 }

// Stops the job if it takes too much time or memory.
pub fn run<T: Copy + Owned>(job: pure fn() -> T fails Refusal) -> T {
  run_within(request_limits, job)
}

// This is for a curator's work on constants that are already there. Each was accepted on its own,
// so together they can pass any limit. Only the process's memory bounds it.
pub fn run_to_end<T: Copy + Owned>(job: pure fn() -> T fails Refusal) -> T {
  run_within(tasks.Limits {}, job)
}

// Runs a whole request in a task of its own, so that running out of memory ends only the request.
pub fn run_apart<T: Copy + Owned>(may_save: Bool, request: concurrent fn() -> T) -> T {
  tasks.isolated(f: request) catch tasks.StopReport(report) {
    reason = refusal_for(report)
    fail if may_save and report.had_side_effect { Refusal.maybe_saved } else { reason }
  }
}

fn run_within<T: Copy + Owned>(limits: tasks.Limits, job: pure fn() -> T fails Refusal) -> T {
  outcome = tasks.isolated(limits, f: () => cores.compute(job)) catch tasks.StopReport(report) {
    fail refusal_for(report)
  }

  outcome else fail Refusal.busy
}

fn refusal_for(report: tasks.StopReport) -> Refusal {
  match report.reason {
    :cpu | :memory => if report.out_of_shared_memory { :busy } else { :too_costly }
    :canceled | :shutdown => :busy
    :panic => panic("a request's work panicked")
  }
}
