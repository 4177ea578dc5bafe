// Runs one search. Each shard has a task that reads its pages, while another watches the deadlines.
import backoff
import semaphore
import tasks
import ./merge { Merge }
import ./plan { Plan }
import ./progress { Progress }
import ./report { Report }
import ./search_state { Search, SearchState }
import ./shards { Bookmark, Fault, Reply, Shard }

// The whole batch shares one turn to merge a page.
pub shared port MergeTurn = semaphore.Semaphore

pub fn new_merge_turn() -> semaphore.Semaphore { semaphore.Semaphore.new(1) }

// Other tasks may have changed the list since this one woke, so it looks again just before it asks.
fn fetch_if_wanted(plan: Plan, query: Str, shard: Size, bookmark: Bookmark) -> Reply {
  claim before Shard.fetch(_, _, _, _) { last Search.wants(shard) returned true }

  if not Search.wants(shard) { fail Fault.canceled }
  plan.shards[shard].fetch(query, plan.page_size, bookmark)
}

// Tasks share one core, so if hundreds of pages that arrived together were merged back to back, a
// deadline would have to wait for all of them. The pause lets it in between any two.
fn in_turn<T>(merge: fn() -> T) -> T {
  semaphore.with_permit(MergeTurn, () => {
    _ = tasks.sleep(0s)
    merge()
  })
}

// Merges the pages that earlier searches kept, as if they had just been read, and returns where
// each shard goes on from. A page is read in its turn too, so it holds up no more than a new one
// would.
fn merge_kept_pages(query: Str, shard_count: Size) -> List<Bookmark> {
  // Each is merged as it was read back, for the shard that it was kept for.
  claim before Search.add_page(to, page, body_bytes) {
    last Progress.read_page(place) returned some(reply)
      and to == place.shard
      and page == reply.page
      and body_bytes == reply.body_bytes
  }

  var bookmarks = List.filled(shard_count, Bookmark.start())
  for place in Progress.places_of(query) {
    if not Search.is_open(place.shard) { continue }
    was_read = in_turn(() => {
      reply = Progress.read_page(place) else return false
      _ = Search.add_page(place.shard, reply.page, reply.body_bytes)
      bookmarks[place.shard].move_to(reply.next, is_kept: true)
      true
    })

    if not was_read { break }
  }

  bookmarks
}

// Reads a shard's pages for as long as they could matter, until it's canceled. A shard that isn't
// wanted is still watched, because a copy of a document on another website can shorten the list.
fn read_shard(plan: Plan, query: Str, shard: Size, start: Bookmark, changed: tasks.Notify) {
  claim before Shard.fetch(asked, words, size, _) {
    identical(asked, plan.shards[shard]) and words == query and size == plan.page_size
  }

  // Only a page that this shard has just sent is merged, and it's credited to this shard.
  claim never uses Merge.add_page except [Search.add_new_page]
  claim before Search.add_new_page(to, given) {
    to == shard and last Shard.fetch returned reply and given == reply
  }

  // No page is skipped: the bookmark only moves past a page that was merged, and to its cursor.
  claim before Bookmark.move_to(_, next, is_kept) {
    not is_kept
      and last Shard.fetch returned reply
      and next == reply.next
      and Search.add_new_page(shard, reply) called
  }

  // A shard only starts over if its kept cursor has expired.
  claim before Search.start_over(of, _) { of == shard and Shard.fetch failed :expired(_) }

  // A page that leads nowhere is still checked against this shard's bound.
  claim after Shard.fetch failed :dead_end(_, hits) { Search.refuse_page(shard, hits, _) called }

  // A failure is put down to this shard. `add_new_page` and `refuse_page` drop it too, and have
  // their own claims about that.
  claim before Search.refuse_page(blamed, _, _) { blamed == shard }
  claim before Search.note_error(blamed, _) { blamed == shard }
  claim before Search.drop_shard(blamed, _) {
    blamed == shard and Shard.fetch failed :permanent(_)
  } except [Search.add_new_page, Search.refuse_page]

  var bookmark = start, retries = backoff.Backoff.new(first_delay: 50ms, max_delay: 2s)
  while changed.wait_until(() => Search.wants(shard)) and not tasks.is_canceled() {
    // A request that no longer matters is abandoned, since it may not even have been sent yet.
    reply = tasks.cancel_when(
      () => fetch_if_wanted(plan, query, shard, bookmark),
      () => { _ = changed.wait_until(() => not Search.wants(shard)) },
    ) catch fault {
      match fault {
        :canceled => {}
        :permanent(reason) => Search.drop_shard(shard, reason)
        :dead_end(reason, hits) => Search.refuse_page(shard, hits, reason)
        :expired(reason) => {
          in_turn(() => Search.start_over(shard, reason)) catch _ { return }
          bookmark = Bookmark.start()
        }
        :temporary(reason, wait) => {
          Search.note_error(shard, reason)
          _ = tasks.sleep(max(wait, retries.next_delay()))
        }
      }

      continue
    }

    // This only fails if it's canceled.
    in_turn(() => Search.add_new_page(shard, reply)) catch _ { return }
    bookmark.move_to(reply.next)
    retries.reset()
  }
}

// Passes `publish` a report for each deadline. Once there's nothing more to ask, the remaining
// reports follow at once. Returns whether the ranking was settled by the last deadline.
pub fn run<E>(plan: Plan, query: Str, publish: fn(Report) fails E) -> Bool {
  claim never uses network except [fetch_if_wanted, publish]
  claim never uses Merge.add_page except [merge_kept_pages, read_shard, publish]
  claim never uses Progress.keep except [SearchState.add_new_page, publish]
  claim never uses Merge.start_over except [read_shard, publish]

  // Kept pages are lost only to a page that replaces them, or one that breaks its shard's order.
  claim never uses Progress.note_break except [
    SearchState.add_page,
    SearchState.refuse_page,
    publish,
  ]

  // The shards that broke their order earlier are those that the progress file names.
  claim before Merge.new(_, _, _, given) {
    last Progress.broken_shards(query) returned broken and given == broken
  }

  claim if succeeds {
    last SearchState.report returned report and result == report.settled
  }

  claim if succeeds { SearchState.report.calls.size == plan.deadlines_ms.size }

  changed = tasks.Notify.new()
  merge = Merge.new(plan.shards.size, plan.limits, plan.boosts, Progress.broken_shards(query))
  shard_names = plan.shards.map(shard => shard.name)

  with Search = SearchState.new(query, merge, shard_names, plan.read_limit_bytes, changed) {
    bookmarks = merge_kept_pages(query, plan.shards.size)
    started = Clock.monotonic()
    tasks.cancel_when(
      () => {
        var is_settled = false
        for deadline_ms in plan.deadlines_ms {
          time_left = Duration.from_ms(deadline_ms) - (Clock.monotonic() - started)
          _ = changed.wait_until(time_left, () => Search.is_over())
          report = Search.report(deadline_ms)
          is_settled = report.settled
          publish(report)
        }

        is_settled
      },
      () => tasks.each_index(plan.shards.size, shard => {
        read_shard(plan, query, shard, bookmarks[shard], changed)
      }),
    )
  }
}
