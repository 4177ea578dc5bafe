// Runs a batch of searches, a few at a time, and prints their reports.
import client
import io
import queue
import tasks
import ./plan { Plan }
import ./progress { NoProgress, Progress, ProgressFile }
import ./report { Report }
import ./search { MergeTurn }
import ./warnings { Warnings }

// `unsettled` counts the searches that weren't settled.
pub data Outcome { unsettled: Int, is_progress_lost: Bool }

// Each query that's being searched, with how many repeats of it are waiting.
type RunningQueries { repeats: Map<Text, Int> = Map() }

shared port Running = RunningQueries { start_or_wait, finish_or_repeat }

// Returns false if the query is running already, and has been put down for a repeat.
fn RunningQueries.start_or_wait(edit self, query: Str) -> Bool {
  is_running = @repeats.has(query)
  if is_running { @repeats[query] += 1 } else { @repeats[query] = 0 }
  not is_running
}

// Returns false if a repeat was waiting, which the caller now has to run.
fn RunningQueries.finish_or_repeat(edit self, query: Str) -> Bool {
  is_finished = @repeats[query] == 0
  if is_finished { @repeats.swap_remove(query) } else { @repeats[query] -= 1 }
  is_finished
}

pub fn run(plan: Plan, queries: [Text], take progress_file: ProgressFile?) -> Outcome {
  // The reports say which shards failed, so the client needn't log that too.
  with Http = client.new_pool(quiet: true),
      MergeTurn = search.new_merge_turn(),
      Warnings = warnings.new_queue() {
    warnings.write_during(() => match edit progress_file {
      some(file) => run_with_file(plan, queries, edit file)
      none => run_without_file(plan, queries)
    })
  }
}

fn run_without_file(plan: Plan, queries: [Text]) -> Outcome {
  with Progress = NoProgress {} {
    unsettled = tasks
      .map(queries, max_tasks: plan.concurrent_searches, query => search_and_print(plan, query))
      .count(is_settled => not is_settled)

    Outcome { unsettled, is_progress_lost: false }
  }
}

fn run_with_file(plan: Plan, queries: [Text], edit file: ProgressFile) -> Outcome {
  file.begin()
  unsettled = with Progress = edit file, Running = RunningQueries {} {
    tasks
      .map(queries, max_tasks: plan.concurrent_searches, query => search_in_order(plan, query))
      .sum()
  }

  Outcome { unsettled, is_progress_lost: file.has_failed() }
}

// Two searches mustn't add to the same kept pages at once. So a repeat is left to the task that's
// running its query, and takes no place from another query while it waits. Returns how many of this
// task's searches weren't settled.
fn search_in_order(plan: Plan, query: Str) -> Int {
  if not Running.start_or_wait(query) { return 0 }

  var unsettled = 0
  loop {
    if not search_and_print(plan, query) { unsettled += 1 }
    if Running.finish_or_repeat(query) { return unsettled }
  }
}

// The queue has room for all of a search's reports. So a slow reader delays the start of the next
// search, but never makes this one miss a deadline.
fn search_and_print(plan: Plan, query: Str) -> Bool {
  queue.Queue<Report>.new(plan.deadlines_ms.size).with_handle(reports => {
    (is_settled, _) = tasks.all(
      () => {
        was_settled = search.run(plan, query, report => {
          if not queue.put(reports, report) { fail NoAnswer {} }
        })

        queue.close(reports)
        was_settled
      },
      () => {
        while queue.pop(reports) is :ok(report) { io.write_stdout(report.line()) }
      },
    )

    is_settled
  })
}
