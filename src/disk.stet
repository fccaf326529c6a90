// A plain call on a file blocks every task until the disk answers, which a share may never do.
import cores
import error
import tasks

// How long a call that syncs nothing may keep something else waiting.
pub const patience = 2s

// Runs `work` while other tasks go on, and fails if it takes longer than `limit`.
pub inline fn within<R: Owned, E>(limit: Duration, work: concurrent fn() -> R fails E) -> R {
  tasks.limit_waits(limit, () => cores.without_blocking(work)) catch cores.Interrupted(_) {
    fail error.other("the disk didn't answer in time")
  }
}
