// What the tasks of one search share: its results, and how each shard stands. Each method is one
// step, which no other task can interrupt.
import tasks
import ./merge { Merge, Page }
import ./progress { Progress }
import ./ranking { Count, Hit }
import ./report { OpenShard, Report }
import ./shards { Reply }
import ./warnings

// `error` is why the latest request failed. A shard that's dropped keeps its last bound.
// `bytes_read` adds up the bodies of the pages that were merged. A shard `is_starting_over` from
// when its kept cursor expires until its first page is merged again.
type Contact {
  name: Text,
  error: Text? = none,
  is_dropped: Bool = false,
  bytes_read: Int = 0,
  is_starting_over: Bool = false,
}

pub type SearchState {
  query: Text,
  merge: Merge,
  contacts: List<Contact>,
  read_limit_bytes: Count,
  changed: tasks.Notify,
}
  claim @contacts.size == @merge.bounds.size
  claim every shard, contact in @contacts {
    if contact.bytes_read >= @read_limit_bytes {
      contact.is_dropped or @merge.bounds[shard] is :exhausted
    }
  }

  // No shard is dropped without the user being told, and the reason is the one that reports show.
  claim every method {
    every shard, contact in @contacts {
      if contact.is_dropped and not (old @contacts)[shard].is_dropped {
        contact.error is some(reason)
          and warnings.shard_dropped(@query, contact.name, reason) called
      }
    }
  }

  // A shard is only starting over once this search has let go of its results.
  claim every method {
    every shard, contact in @contacts {
      if contact.is_starting_over and not (old @contacts)[shard].is_starting_over {
        Merge.start_over(_, shard) called
      }
    }
  }

pub shared port Search = SearchState {
  wants,
  is_open,
  is_over,
  add_page,
  add_new_page,
  refuse_page,
  start_over,
  note_error,
  drop_shard,
  report,
}

// `changed` is woken whenever the shards that are wanted may have changed.
pub fn SearchState.new(
  query: Str,
  take merge: Merge,
  take shard_names: List<Text>,
  read_limit_bytes: Count,
  changed: tasks.Notify,
) -> SearchState {
  require shard_names.size == merge.bounds.size

  var contacts = List<Contact>()
  for name in take shard_names { contacts.push(Contact { name }) }
  SearchState { query, merge, contacts, read_limit_bytes, changed }
}

// Whether every shard still has its name, and all but `shard` are as they were.
spec fn changes_only(shard: Size, now: [Contact], earlier: [Contact]) -> Bool {
  now.size == earlier.size and every i, contact in now {
    contact.name == earlier[i].name and (i == shard or contact == earlier[i])
  }
}

fn SearchState.wants(self, shard: Size) -> Bool {
  claim result == (@merge.needs(shard) and not @contacts[shard].is_dropped)

  // A shard that has reached the read limit is asked for nothing more.
  claim if result { @contacts[shard].bytes_read < @read_limit_bytes }

  @merge.needs(shard) and not @contacts[shard].is_dropped
}

// Whether the shard could be given another page, needed or not.
fn SearchState.is_open(self, shard: Size) -> Bool {
  @merge.bounds[shard] is not :exhausted and not @contacts[shard].is_dropped
}

fn SearchState.is_over(self) -> Bool {
  // A search stops early only if it's settled, or has dropped every shard that it still needs.
  claim result
    == every shard, contact in @contacts { contact.is_dropped or not @merge.needs(shard) }

  for shard in 0..@contacts.size {
    if @wants(shard) { return false }
  }

  true
}

const order_broken = "bad page: its scores are out of order"
const limit_reached = "read limit reached"

// Returns whether the page was merged.
fn SearchState.add_page(edit self, shard: Size, page: Page, body_bytes: Size) -> Bool {
  require @merge.bounds[shard] is not :exhausted
  claim Merge.add_page.calls.size == 1 and result == (Merge.add_page returned _)
  claim before Merge.add_page(_, to, given) { to == shard and given == page }

  claim @contacts[shard].bytes_read
    == old @contacts[shard].bytes_read + if Merge.add_page returned _ { body_bytes } else { 0 }

  // A bad page ends its shard's part, and so does one that reaches the limit with more to come. Any
  // other clears its error.
  claim (@contacts[shard].error is none) == not @is_dropped_by(shard, page)
  claim @contacts[shard].is_dropped
    == (old @contacts[shard].is_dropped or @is_dropped_by(shard, page))
  claim changes_only(shard, @contacts, old @contacts)

  // The progress file is told of a shard that breaks its order.
  claim after Merge.add_page failed _ { Progress.note_break(old @query, shard) called }
  claim before Progress.note_break(_, of) { of == shard and Merge.add_page failed }

  // Only a shard's own word ends it, and never the limit.
  claim if @merge.bounds[shard] is :exhausted { page.rest is :exhausted }

  @contacts[shard].error = none
  @merge.add_page(shard, page) catch _ {
    @drop_for_break(shard)
    return false
  }

  // The total is stored last, so that a shard is never both at its limit and open to requests.
  bytes_read = @contacts[shard].bytes_read + body_bytes
  if bytes_read >= @read_limit_bytes and page.rest is not :exhausted {
    @drop_shard(shard, limit_reached)
  }

  @contacts[shard].bytes_read = bytes_read
  @changed.wake_all()
  true
}

// Merging and keeping are one method, so that no report can show a page that a kill would lose.
fn SearchState.add_new_page(edit self, shard: Size, reply: Reply) {
  claim before SearchState.add_page(_, to, page, body_bytes) {
    to == shard and page == reply.page and body_bytes == reply.body_bytes
  }

  // Every page that's merged is kept, once, as this query's and this shard's, and no other page is.
  claim SearchState.add_page.calls.size == 1
  claim Progress.keep.calls.size == if Merge.add_page returned _ { 1 } else { 0 }
  claim before Progress.keep(query, of, kept, _) {
    query == old @query and of == shard and kept == reply
  }

  // Just the first page that's merged after starting over replaces the kept ones.
  claim before Progress.keep(_, _, _, is_starting_over) {
    is_starting_over == old @contacts[shard].is_starting_over
  }

  claim if Merge.add_page returned _ { not @contacts[shard].is_starting_over }

  if not @add_page(shard, reply.page, reply.body_bytes) { return }
  Progress.keep(@query, shard, reply, @contacts[shard].is_starting_over)
  @contacts[shard].is_starting_over = false
}

// Whether the page that `add_page` has just been given ends its shard's part.
spec fn SearchState.is_dropped_by(self, shard: Size, page: Page) -> Bool {
  Merge.add_page failed
    or (@contacts[shard].bytes_read >= @read_limit_bytes and page.rest is not :exhausted)
}

// The page isn't merged, but if it breaks its shard's bound, that's no longer believed.
fn SearchState.refuse_page(edit self, shard: Size, hits: [Hit], reason: Str) {
  require @merge.bounds[shard] is not :exhausted
  claim Merge.check_order.calls.size == 1
  claim before Merge.check_order(_, of, given) { of == shard and given == hits }
  claim after Merge.check_order failed _ { Progress.note_break(old @query, shard) called }
  claim before Progress.note_break(_, of) { of == shard and Merge.check_order failed }
  claim @contacts[shard].is_dropped and changes_only(shard, @contacts, old @contacts)
  claim if Merge.check_order failed {
    @merge.bounds == (old @merge.bounds).with_item_at(shard, :unknown)
  } else {
    @merge == old @merge
  }

  @merge.check_order(shard, hits) catch _ { return @drop_for_break(shard) }
  @drop_shard(shard, reason)
}

// The merge has let go of the shard's bound already. The progress file tells later searches.
fn SearchState.drop_for_break(edit self, shard: Size) {
  Progress.note_break(@query, shard)
  @drop_shard(shard, order_broken)
}

// Takes back all that the shard has sent, but doesn't drop it. The progress file holds on to its
// pages for now, since a mistyped URL looks just like an expired cursor.
fn SearchState.start_over(edit self, shard: Size, reason: Str) {
  claim never uses Progress
  claim Merge.start_over.calls.size == 1 and Merge.start_over(_, shard) called
  claim @contacts[shard]
    == Contact { ..old @contacts[shard], error: reason, bytes_read: 0, is_starting_over: true }
  claim changes_only(shard, @contacts, old @contacts) and warnings.shard_dropped never called

  @contacts[shard].error = reason
  @contacts[shard].bytes_read = 0
  @contacts[shard].is_starting_over = true
  @merge.start_over(shard)
  @changed.wake_all()
}

fn SearchState.note_error(edit self, shard: Size, reason: Str) {
  claim @merge == old @merge and changes_only(shard, @contacts, old @contacts)
  claim @contacts[shard] == Contact { ..old @contacts[shard], error: reason }

  @contacts[shard].error = reason
}

fn SearchState.drop_shard(edit self, shard: Size, reason: Str) {
  // A shard that fails isn't taken for one that has ended: its bound stays as it was.
  claim @merge == old @merge and changes_only(shard, @contacts, old @contacts)
  claim @contacts[shard] == Contact { ..old @contacts[shard], error: reason, is_dropped: true }

  @contacts[shard].error = reason
  @contacts[shard].is_dropped = true
  warnings.shard_dropped(@query, @contacts[shard].name, reason)
  @changed.wake_all()
}

fn SearchState.report(self, deadline_ms: Int) -> Report {
  claim result.waiting_on
    == range_list(0, @contacts.size)
      .filter(shard => @merge.needs(shard))
      .map(shard => OpenShard { shard: @contacts[shard].name, error: @contacts[shard].error })

  // A report never leaves its reader in doubt without naming a shard.
  claim result.settled == result.waiting_on.is_empty()
  claim identical(result, Report.new(@query, deadline_ms, @merge, result.waiting_on))

  var waiting_on = List<OpenShard>()
  for shard, contact in @contacts {
    if @merge.needs(shard) {
      waiting_on.push(OpenShard { shard: contact.name, error: contact.error })
    }
  }

  Report.new(@query, deadline_ms, @merge, waiting_on)
}
