import ./merge { Page, plain_merge }
import ./ranking { Hit, Limits }
import ./warnings { Warnings }

// Merging takes no simulated time, so this counts the merges that a report would have to wait for.
test "when many pages arrive together, a report can get in between any two" {
  shard_count = 20
  merge = plain_merge(shard_count, Limits { top: shard_count, per_site: shard_count })
  names = List.filled_by(shard_count, shard => "{shard}")
  state = SearchState.new("cats", merge, names, 1000, tasks.Notify.new())

  with Warnings = warnings.new_queue(),
      Progress = progress.NoProgress {},
      Search = take state,
      MergeTurn = new_merge_turn() {
    (sizes, _) = tasks.all(
      () => {
        var seen = List<Int>()
        while not seen.has(shard_count) {
          _ = seen.push_unique(Search.report(1).results.size)
          _ = tasks.sleep(0s)
        }

        seen
      },
      () => tasks.each_index(shard_count, shard => {
        page = Page { hits: [Hit { doc: shard, site: "a", score: 1 }], rest: :exhausted }
        in_turn(() => Search.add_new_page(shard, Reply { page, next: none, body_bytes: 100 }))
      }),
    )

    expect sizes == List.filled_by(shard_count + 1, size => size)
  }
}
