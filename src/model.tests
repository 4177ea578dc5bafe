// A slow, plain model of the spec, which calls none of the program's code.
import ./ranking { Hit, Limits }

// Generated values are few, so that documents, websites and scores often collide.
pub type Few = Int where 0 <= it <= 5
pub type Small = Int where 1 <= it <= 4

pub table Site | host: Str {
  a            | "a.example"
  b            | "b.example"
  c            | "c.example"
}

pub data Sample { doc: Few, site: Site, score: Few }

pub fn hits_of(samples: [Sample]) -> List<Hit> {
  samples.map(sample => Hit { doc: sample.doc, site: sample.site.host, score: sample.score })
}

// A website may have no boost, a small one either way, or one that outweighs any score.
pub type SampleBoost = unnamed | up(Few) | down(Few) | far_up

pub fn boosts_of(samples: [SampleBoost; 3]) -> Map<Text, Int> {
  var boosts = Map<Text, Int>()
  for i, site in Site.all {
    match samples[i] {
      :unnamed => {}
      :up(amount) => boosts[site.host] = amount
      :down(amount) => boosts[site.host] = -amount
      :far_up => boosts[site.host] = 50
    }
  }

  boosts
}

pub fn boosted(hits: [Hit], boosts: Map<Text, Int>) -> List<Hit> {
  hits.map(hit => Hit { ..hit, score: hit.score + (boosts.get(hit.site) else 0) })
}

// Takes the best result that's left, and strikes out the ones that it makes ineligible.
pub fn full_ranking(hits: [Hit], limits: Limits) -> List<Hit> {
  var left = copy hits, list = List<Hit>()
  while list.size < limits.top {
    best = copy (left.min_by(hit => (-hit.score, hit.doc, hit.site[..])) else break)
    list.push(best)
    is_site_full = list.count(hit => hit.site == best.site) == limits.per_site
    left.retain(hit => hit.doc != best.doc and not (is_site_full and hit.site == best.site))
  }

  list
}

// ## A whole search, a page at a time

// A page that has `slack` sends a bound, which is that far above its shard's next score. Its body
// has 200 bytes, and 100 more for each unit of `padding`.
pub data SamplePage { samples: PageSamples, slack: Few?, padding: Few }

pub type PageSamples = List<Sample> where it.size <= 3
pub type SampleShard = List<SamplePage> where 1 <= it.size <= 4

pub data ShardPage { hits: List<Hit>, bound: Int?, bytes: Int }

// Keeps each page's size, but deals the results out in falling order, so that the shard is honest.
pub fn pages_of(shard: SampleShard) -> List<ShardPage> {
  var left = shard.flat_map(page => hits_of(page.samples)).sorted_by(hit => -hit.score)
  var pages = List<ShardPage>()
  for page in shard {
    hits = copy left[..page.samples.size]
    left.remove_range(0, hits.size)
    next_score = left.first()?.score else -1
    bound = page.slack.map(slack => next_score + slack)
    pages.push(ShardPage { hits, bound, bytes: 200 + 100 * page.padding })
  }

  pages
}

// `read` counts the pages that have been read from each shard. `caught` has the shards that broke
// their order, in this search or an earlier one.
pub data Search {
  shards: List<List<ShardPage>>,
  read: List<Int>,
  limits: Limits,
  read_limit: Int,
  boosts: Map<Text, Int>,
  caught: List<Int> = [],
}

fn Search.seen(self) -> List<Hit> {
  var hits = List<Hit>()
  for shard, pages in @shards {
    for page in pages[..@read[shard]] { hits.extend(page.hits) }
  }

  hits
}

pub fn Search.ranking_of(self, hits: [Hit]) -> List<Hit> {
  full_ranking(boosted(hits, @boosts), @limits)
}

pub fn Search.list(self) -> List<Hit> { @ranking_of(@seen()) }

// For each website, the list if the shard turned out to hold the best result from there that it
// hasn't ruled out. One that was caught rules out nothing until it has ended.
fn Search.lists_after_surprise(self, shard: Size) -> List<List<Hit>> {
  if @read[shard] == @shards[shard].size { return [] }

  var score = 100
  for page in @shards[shard][..@read[shard]] {
    if @caught.has(shard) { break }
    for hit in page.hits { score = min(score, hit.score) }
    if page.bound is some(bound) { score = min(score, bound) }
  }

  var sites = @boosts.keys()
  sites.push("new.example")
  sites.map(site => @ranking_of(@seen() + [Hit { doc: -1, site, score }]))
}

pub fn Search.could_change(self, shard: Size) -> Bool {
  @lists_after_surprise(shard).any(surprised => surprised != @list())
}

// A shard is dropped if the pages that were read come to the limit, and its last isn't among them.
pub fn Search.is_dropped(self, shard: Size) -> Bool {
  pages = @shards[shard]
  @read[shard] < pages.size and pages[..@read[shard]].sum(page => page.bytes) >= @read_limit
}

// How many positions no shard's surprise would move.
pub fn Search.certain(self) -> Int {
  var certain = @list()
  for shard in 0..@shards.size {
    for surprised in @lists_after_surprise(shard) {
      while surprised.first_items(certain.size) != certain { _ = certain.pop() }
    }
  }

  certain.size
}
