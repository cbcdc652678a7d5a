// Exact arithmetic on a short line can take a long time, so it's limited, and kept off the core
// that serves the other callers.
import cores
import tasks
import ./refusal { Refusal }

const limits: tasks.Limits = tasks.Limits { cpu: :total(10s), memory: 256 << 20 }

pub fn run<T: Copy + Owned>(job: pure fn() -> T fails Refusal) -> T {
  outcome = tasks.isolated(limits, f: () => cores.compute(job)) catch tasks.StopReport(report) {
    fail refusal_for(report)
  }

  outcome else fail Refusal.busy
}

fn refusal_for(report: tasks.StopReport) -> Refusal {
  match report.reason {
    :cpu | :memory => if report.out_of_shared_memory { :busy } else { :too_costly }
    :canceled | :shutdown => :busy
    :panic => panic("a request's work panicked")
  }
}
