// Tells the user of dropped shards and lost progress, on standard error.
import exec
import io
import json
import net
import printf
import queue
import tasks

// The lines that are still to be written.
pub shared port Warnings = queue.Queue<Text> { handle }

pub fn shard_dropped(query: Str, shard: Str, reason: Str) {
  put(dropped_line(query, shard, reason))
}

pub fn progress_lost(error: io.Error) { put("topshards: progress can't be kept: {error}\n") }

fn put(take line: Text) {
  if not queue.try_put(Warnings.handle, line) { panic("the queue has no limit, and is still open") }
}

fn dropped_line(query: Str, shard: Str, reason: Str) -> Text {
  one_line = printf.replace_control_chars(reason)
  "topshards: query {json.quote(query)}: dropped shard {json.quote(shard)}: {one_line}\n"
}

expect dropped_line(`"é" \`, "a\nb", "status 404")
  == `topshards: query "\"é\" \\": dropped shard "a\nb": status 404` + "\n"

expect dropped_line("q", "a", "two\nlines").lines().size == 1

pub fn new_queue() -> queue.Queue<Text> { queue.Queue<Text>.new(Size.largest()) }

// Runs `work`, and writes its warnings in another task, so that a slow reader holds up no search.
// Returns once all of them are written, even if `work` fails.
pub fn write_during<T: Owned, E>(work: fn() -> T fails E) -> T {
  (outcome, _) = tasks.all(
    () => {
      outcome = work() catch e {
        queue.close<Text>(Warnings.handle)
        fail e
      }

      queue.close<Text>(Warnings.handle)
      outcome
    },
    () => tasks.uncanceled(forever, write_until_closed),
  )

  outcome
}

// `Stderr.write` blocks every task while the reader stalls, so it's only for when the stream can't
// be opened. A line that can't be written is let go, since there's nowhere else to say so.
fn write_until_closed() {
  opened = Exec.standard_stream(:error)
  while queue.pop<Text>(Warnings.handle) is :ok(line) {
    match opened {
      :ok(stream) => _ = Net.write(stream, line)
      :failed(_) => _ = Stderr.write(line)
    }
  }
}
