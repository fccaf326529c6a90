// The running keeper's log. `Log.line` blocks every task while standard error isn't being read, as
// after Ctrl-S, so lines go through a queue to a task that can wait by itself.
import queue { Queue }
import system { unquoted_line }
import tasks

const max_waiting_lines = 10_000
const flush_limit = 2s

pub shared port Logbook = Queue<Text> { handle }

pub fn new() -> Queue<Text> { Queue<Text>.new(max_waiting_lines) }

fn waiting(take request: queue.Request<Text>) -> queue.Response<Text> { Logbook.handle(request) }

// The line is dropped if too many are waiting.
pub fn note(message: Str) {
  _ = queue.try_put(waiting, "{Clock.now()} {unquoted_line(message)}")
}

// Writes out what's noted while `work` runs, and waits a little for what's left.
pub fn write_during(work: fn()) {
  tasks.cancel_when(
    () => {
      work()
      queue.close(waiting)
      _ = tasks.sleep(flush_limit)
    },
    () => write_lines(),
  )
}

// This mustn't return before the queue is closed, since that would cancel the work.
fn write_lines() {
  stream = Exec.standard_stream(:error)
  while queue.pop(waiting) is :ok(line) {
    if stream is :ok(id) { _ = Net.write(id, line + "\n") } else { write_blocking(line) }
  }
}

// Only for a standard error that the system won't open a second time.
pub fn write_blocking(line: Str) { Log.line(unquoted_line(line)) }
