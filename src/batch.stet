// Runs a batch of searches, a few at a time, and prints their reports.
import client
import io
import queue
import tasks
import ./plan { Plan }
import ./progress { Progress, ProgressFile }
import ./report { Report }
import ./search { MergeTurn }
import ./warnings { Warnings }

// `unsettled` counts the searches that weren't settled.
pub data Outcome { unsettled: Int, is_progress_lost: Bool }

pub fn run(plan: Plan, queries: [Text], take progress_file: ProgressFile) -> Outcome {
  // The reports say which shards failed, so the client needn't log that too.
  with Http = client.new_pool(quiet: true),
      MergeTurn = search.new_merge_turn(),
      Warnings = warnings.new_queue(),
      Progress = take progress_file {
    warnings.write_during(() => {
      Progress.begin()
      unsettled = tasks
        .map(queries, max_tasks: plan.concurrent_searches, query => search_and_print(plan, query))
        .count(is_settled => not is_settled)

      Outcome { unsettled, is_progress_lost: Progress.has_failed() }
    })
  }
}

// The queue has room for all of a search's reports. So a slow reader delays the start of the next
// search, but never makes this one miss a deadline.
fn search_and_print(plan: Plan, query: Str) -> Bool {
  queue.Queue<Report>.new(plan.deadlines_ms.size).with_handle(reports => {
    (is_settled, _) = tasks.all(
      () => {
        was_settled = search.run(plan, query, report => {
          if not queue.put(reports, report) { fail NoAnswer {} }
        })

        queue.close(reports)
        was_settled
      },
      () => {
        while queue.pop(reports) is :ok(report) { io.write_stdout(report.line()) }
      },
    )

    is_settled
  })
}
