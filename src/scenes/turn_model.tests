// What the program should do with three shards that answer in turns. Like model.tests, which says
// what's listed and certain, this calls none of the program's code.
import /src/model { Search, ShardPage }
import ./runs { out_of_order }

// How a shard behaves in one run. One that `breaks` sends rising scores after that many pages,
// and one that's `missing` gives a 404 for everything.
pub type Conduct = honest | breaks(Depth) | missing
pub type Depth = Int where 0 <= it <= 2

pub const all_honest: [Conduct; 3] = [:honest, :honest, :honest]

// ## One run

// `expired` has the shards whose next request gets a 410, and `under_way` those that have a request
// open. `errors` says why each shard's latest request failed, and `fatal_errors` why that dropped
// it.
pub data RunModel {
  search: Search,
  conduct: [Conduct; 3] = all_honest,
  expired: List<Int> = [],
  under_way: List<Int> = [],
  request_count: Int = 0,
  errors: List<Text?> = [none, none, none],
  fatal_errors: List<Text?> = [none, none, none],
}

pub fn RunModel.needed_shards(self) -> List<Int> {
  [0, 1, 2].filter(shard => @search.could_change(shard))
}

// Why the shard was dropped, if it was.
pub fn RunModel.drop_reason(self, shard: Int) -> Text? {
  if @search.is_dropped(shard) { "read limit reached" } else { @fatal_errors[shard] }
}

pub fn RunModel.shown_error(self, shard: Int) -> Text? { @drop_reason(shard) else @errors[shard] }

// Each shard that's needed and isn't dropped has one request under way. Any other's is abandoned.
pub fn RunModel.ask(edit self) {
  asked = @needed_shards().filter(shard => @drop_reason(shard) is none)
  @request_count += asked.count(shard => not @under_way.has(shard))
  @under_way = asked
}

// The shard answers its request, if it has one.
pub fn RunModel.answer(edit self, shard: Int) {
  if not @under_way.has(shard) { return }

  @under_way.retain(other => other != shard)
  if @conduct[shard] is :missing {
    if @search.read[shard] == 0 { @fatal_errors[shard] = "status 404" }
    @start_over(shard, "status 404")
  } else if @expired.has(shard) {
    @expired.retain(other => other != shard)
    @start_over(shard, "status 410")
  } else if @conduct[shard] is :breaks(depth) and @search.read[shard] >= depth {
    @search.caught.push(shard)
    @fatal_errors[shard] = out_of_order
  } else {
    @search.read[shard] += 1
    @errors[shard] = none
  }
}

fn RunModel.start_over(edit self, shard: Int, error: Str) {
  @search.read[shard] = 0
  @errors[shard] = error
}

// ## From one run to the next

// `kept` counts each shard's pages in the progress file, and `expired` has the shards whose kept
// cursors have expired. `caught` has those that broke their order.
pub data FileModel { kept: List<Int> = [0, 0, 0], expired: List<Int> = [], caught: List<Int> = [] }

pub fn FileModel.expire(edit self, shard: Int) {
  if @kept[shard] > 0 { @expired.push(shard) }
}

// How many of a shard's `kept` pages a search uses: those up to the one that reaches the limit.
fn usable_pages(pages: [ShardPage], kept: Int, read_limit: Int) -> Int {
  var used = 0
  while used < kept and pages[..used].sum(page => page.bytes) < read_limit { used += 1 }
  used
}

pub fn FileModel.used_pages(self, shards: [List<ShardPage>], read_limit: Int) -> List<Int> {
  List.filled_by(3, shard => usable_pages(shards[shard], @kept[shard], read_limit))
}

// Only a break or a new page changes what's kept. Pages beyond a lower limit stay too.
pub fn FileModel.record(edit self, run: RunModel) {
  used = @used_pages(run.search.shards, run.search.read_limit)
  @caught = run.search.caught
  for shard in 0..3 {
    is_broken = run.drop_reason(shard) == out_of_order
    if is_broken or (used[shard] == @kept[shard] and run.search.read[shard] > 0) {
      @kept[shard] = if is_broken { 0 } else { run.search.read[shard] }
      if not run.expired.has(shard) { @expired.retain(other => other != shard) }
    }
  }
}
