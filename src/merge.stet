// One search's results so far, and what each shard may still hold. It says which positions are
// certain, and which shards are worth asking. merge_soundness.stet proves that it's right.
import ./boosts { Boosts }
import ./list_index { ListIndex }
import ./ranking { Hit, Limits }
import ./scores

part merge_soundness

// What's known about the scores of a shard's unread results.
pub type Bound = unknown | at_most(Int) | exhausted

// Whether an unread result might have this score, or a higher one.
pub fn Bound.reaches(self, score: Int) -> Bool {
  match self {
    :unknown => true
    :at_most(highest) => score <= highest
    :exhausted => false
  }
}

fn Bound.tightened(self, other: Bound) -> Bound {
  match other {
    :unknown => self
    :at_most(highest) => if @reaches(highest) { other } else { self }
    :exhausted => other
  }
}

// `rest` is what the shard says about the results that come after these.
pub data Page { hits: List<Hit>, rest: Bound }

// A page's scores rise, or are above a bound that its shard gave earlier.
pub data Break {}

// Shards are known by their positions in `bounds`. `senders` has the shard of each result in
// `seen`. The scores in `seen` and `list` include their boosts, while pages and `bounds` have the
// shards' own. A shard that `broke_earlier` had a Break in an earlier search. It's still held
// to its bound, but nothing relies on that.
pub type Merge {
  pub readonly limits: Limits,
  pub readonly boosts: Frozen<Boosts>,
  pub readonly seen: List<Hit>,
  pub readonly senders: List<Size>,
  pub readonly list: List<Hit>,
  pub readonly bounds: List<Bound>,
  pub readonly broke_earlier: List<Bool>,
  index: ListIndex,
}
  claim @senders.size == @seen.size and @broke_earlier.size == @bounds.size
  claim every method { @broke_earlier == old @broke_earlier }
  claim ranking.is_ranking(@list, @seen, @limits)
  claim @index.describes(@list) and @index.has_reserves(@list, @seen, @limits)

pub fn Merge.new(
  shard_count: Size,
  limits: Limits,
  boosts: Frozen<Boosts>,
  broken: Set<Size>,
) -> Merge {
  claim result.limits == limits and identical(result.boosts, boosts) and result.seen.is_empty()
  claim result.bounds.size == shard_count and every bound in result.bounds { bound is :unknown }
  claim every shard in 0..shard_count { result.broke_earlier[shard] == broken.has(shard) }

  bounds = List.filled(shard_count, Bound.unknown)
  broke_earlier = List.filled_by(shard_count, shard => broken.has(shard))
  index = ListIndex.new()
  Merge { limits, boosts, seen: [], senders: [], list: [], bounds, broke_earlier, index }
}

// What can be relied on about a shard's unread results.
pub fn Merge.believed(self, shard: Size) -> Bound {
  require shard < @bounds.size

  // One shard's break costs no other its bound, and every shard is believed about its end.
  claim if not @broke_earlier[shard] or @bounds[shard] is :exhausted { result == @bounds[shard] }

  if @broke_earlier[shard] and @bounds[shard] is not :exhausted { :unknown } else { @bounds[shard] }
}

fn is_in_order(hits: [Hit], bound: Bound) -> Bool {
  claim result
    == ((every hit in hits { bound.reaches(hit.score) })
      and every i in 1..hits.size { hits[i].score <= hits[i - 1].score })

  for i in 1..hits.size {
    if hits[i].score > hits[i - 1].score { return false }
  }

  hits.all(hit => bound.reaches(hit.score))
}

// A shard that breaks its order has shown that its bounds mean nothing, so they no longer count.
pub fn Merge.check_order(edit self, shard: Size, hits: [Hit]) {
  require shard < @bounds.size
  claim fails == not is_in_order(hits, old @bounds[shard])
  claim if succeeds { identical(self, old self) }
  claim if fails {
    identical(self, Merge { ..old self, bounds: (old @bounds).with_item_at(shard, :unknown) })
  }

  if not is_in_order(hits, @bounds[shard]) {
    @bounds[shard] = :unknown
    fail Break {}
  }
}

pub fn Merge.add_page(edit self, shard: Size, page: Page) {
  require shard < @bounds.size
  claim fails == not is_in_order(page.hits, old @bounds[shard])
  claim @seen == if succeeds { old @seen + @boosts.added_to_all(page.hits) } else { old @seen }
  claim @senders[..old @senders.size] == old @senders
  claim every i in (old @senders.size)..@senders.size { @senders[i] == shard }
  claim if fails { @bounds[shard] is :unknown }

  // The new bound rules out just the scores that the shard has ruled out.
  claim if succeeds {
    every score: Int {
      @bounds[shard].reaches(score)
        == ((old @bounds[shard]).reaches(score)
          and page.rest.reaches(score)
          and every hit in page.hits { score <= hit.score })
    }
  }

  claim @limits == old @limits and identical(@boosts, old @boosts)
  claim @bounds == (old @bounds).with_item_at(shard, @bounds[shard])

  @check_order(shard, page.hits)
  if page.hits.last() is some(last) { @bounds[shard] = :at_most(last.score) }
  @bounds[shard] = @bounds[shard].tightened(page.rest)
  boosted = page.hits.map(hit => @boosts.added_to(hit))
  @index.update(edit @list, edit @seen, boosted, @limits)
  @senders.grow_by(page.hits.size, shard)
}

// Takes back a shard's results and its bound, as if it had sent nothing.
pub fn Merge.start_over(edit self, shard: Size) {
  require shard < @bounds.size
  claim @limits == old @limits and identical(@boosts, old @boosts)
  claim @bounds == (old @bounds).with_item_at(shard, :unknown)

  // All of this shard's results go, and no other shard's do.
  claim every i, hit in @seen {
    @senders[i] != shard and was_sent(hit, @senders[i], old @seen, old @senders)
  }

  claim every i, hit in old @seen {
    (old @senders)[i] == shard or was_sent(hit, (old @senders)[i], @seen, @senders)
  }

  seen = replace(edit @seen, [])
  senders = replace(edit @senders, [])
  for at, hit in take seen {
    invariant @senders.size == @seen.size

    if senders[at] == shard { continue }
    @seen.push(hit)
    @senders.push(senders[at])
  }

  @bounds[shard] = :unknown
  @index.rank_remaining(edit @list, @seen, @limits)
}

// Whether a result from this website that a shard scores `highest` would come to at least `score`,
// and find room in the website's share.
spec fn Merge.could_lift(self, site: Text, highest: Int, score: Int) -> Bool {
  boosted = scores.add(highest, @boosts.of(site))
  boosted >= score and not ranking.shuts_out(@list, site, boosted, @limits)
}

spec fn Merge.could_list(self, bound: Bound, score: Int) -> Bool {
  bound.reaches(score)
    or (bound is :at_most(highest)
      and any site in @boosts.favored { @could_lift(site, highest, score) })
}

// Whether an unread result of the shard might be listed with this score, or a higher one. Some
// website that isn't named always has room, and its boost is 0. A favored one only counts until its
// share is filled by higher scores, or one large boost would have every shard read to its end.
fn Merge.shard_reaches(self, shard: Size, score: Int) -> Bool {
  require shard < @bounds.size
  claim result == @could_list(@believed(shard), score)

  bound = @believed(shard)
  if bound.reaches(score) { return true }

  :at_most(highest) = bound else return false
  for at, site in @boosts.favored {
    invariant every i in 0..at { not @could_lift(@boosts.favored[i], highest, score) }

    boosted = scores.add(highest, @boosts.of(site))
    proof list_index.index_shuts_out_as_list_does(@index, @list, site, boosted, @limits)
    if boosted < score {
      prove every i in at..@boosts.favored.size {
        not @could_lift(@boosts.favored[i], highest, score)
      } by {
        scores.adding_keeps_order(
          highest,
          @boosts.of(@boosts.favored[i]),
          highest,
          @boosts.of(site),
        )
      }

      return false
    }

    if not @index.shuts_out(site, boosted, @limits) { return true }
  }

  false
}

// Whether any shard's unread results might be listed with this score. A tie is enough to displace a
// result, since the unread one may have a lower document number.
pub fn Merge.is_within_reach(self, score: Int) -> Bool {
  claim result == any shard in 0..@bounds.size { @could_list(@believed(shard), score) }

  for shard in 0..@bounds.size {
    if @shard_reaches(shard, score) { return true }
  }

  false
}

// How many positions, from the top, no unread result could displace.
pub fn Merge.certain_count(self) -> Size {
  claim result <= @list.size
  claim every i in 0..result { not @is_within_reach(@list[i].score) }
  claim if result < @list.size { @is_within_reach(@list[result].score) }

  proof ranking.ranking_is_tidy(@list, @seen, @limits)
  @list.partition_point(hit => not @is_within_reach(hit.score))
}

// Whether the shard's unread results could reach the list.
pub fn Merge.needs(self, shard: Size) -> Bool {
  require shard < @bounds.size

  // Every shard is believed about its end, so `believed` would only slow down this common case.
  if @list.size < @limits.top { return @bounds[shard] is not :exhausted }
  @shard_reaches(shard, @list[@list.size - 1].score)
}

// Whether the list is final, in its length as well as its positions.
pub fn Merge.is_settled(self) -> Bool {
  for shard in 0..@bounds.size {
    if @needs(shard) { return false }
  }

  true
}
