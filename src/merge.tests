import sim
import ./model { Sample, Small }
import ./ranking { hit }

// A merge with no boosts, whose shards have never broken their order.
pub fn plain_merge(shard_count: Size, limits: Limits) -> Merge {
  Merge.new(shard_count, limits, Frozen.of(Boosts.new(Map())), broken: Set())
}

fn more(hits: [Hit]) -> Page { Page { hits, rest: :unknown } }
fn last(hits: [Hit]) -> Page { Page { hits, rest: :exhausted } }
fn two_shards() -> Merge { plain_merge(2, Limits { top: 2, per_site: 1 }) }

test "nothing is certain until every shard has answered" {
  var merge = two_shards()
  merge.add_page(0, last([hit(1, "a", 9), hit(2, "b", 8)]))
  expect merge.certain_count() == 0 and merge.needs(1)

  merge.add_page(1, last([]))
  expect merge.certain_count() == 2 and merge.is_settled()
}

test "a tie with a bound isn't certain, since a lower document number may follow" {
  var merge = two_shards()
  merge.add_page(0, last([hit(1, "a", 9)]))
  merge.add_page(1, more([hit(7, "b", 5)]))
  expect merge.certain_count() == 1 and merge.needs(1)

  merge.add_page(1, more([hit(3, "c", 5), hit(4, "d", 4)]))
  expect merge.list.map(entry => entry.doc) == [1, 3]
  expect merge.certain_count() == 2 and not merge.needs(1)
}

test "a shard's own bound can settle the list, and a looser one is ignored" {
  var merge = two_shards()
  merge.add_page(0, Page { hits: [hit(1, "a", 9), hit(2, "b", 8)], rest: :at_most(7) })
  merge.add_page(1, Page { hits: [hit(3, "c", 2)], rest: :at_most(100) })
  expect merge.bounds == [:at_most(7), :at_most(2)] and merge.is_settled()
}

test "a short list isn't settled, even if all of its positions are certain" {
  var merge = two_shards()
  merge.add_page(0, last([hit(1, "a", 9)]))
  merge.add_page(1, more([hit(2, "a", 3)]))
  expect merge.list.size == 1 and merge.certain_count() == 1 and not merge.is_settled()
}

test "a shard that breaks its order is no longer believed" {
  var merge = two_shards()
  merge.add_page(0, last([hit(1, "a", 9)]))
  merge.add_page(1, more([hit(2, "b", 5)]))
  expect merge.certain_count() == 1

  page = more(each([hit(3, "c", 6)], [hit(3, "c", 2), hit(4, "d", 3)]))
  expect merge.add_page(1, page) fails Break {}
  expect merge.certain_count() == 0 and merge.seen.size == 2
}

test "a shard is needed again if a copy on another website shortens the list" {
  var merge = two_shards()
  merge.add_page(0, more([hit(1, "a", 8), hit(2, "b", 7), hit(3, "a", 5)]))
  expect not merge.needs(0)

  merge.add_page(1, last([hit(1, "b", 9)]))
  expect merge.needs(0)
}

// Whether one more result, as good as the bound allows, would get into the list.
fn could_reach_list(merge: Merge, shard: Size) -> Bool {
  score = match merge.bounds[shard] {
    :unknown => 100
    :at_most(highest) => highest
    :exhausted => return false
  }

  newcomer = hit(-1, "new.example", score)
  model.full_ranking(merge.seen + [newcomer], merge.limits).has(newcomer)
}

test "in any order of pages, what's certain is final, and just the useful shards are needed" (
  contents: [List<Sample>; 3],
  top: Small,
  per_site: Small,
  page_size: Small,
) {
  limits = Limits { top, per_site }
  var unread = contents.map(samples => model.hits_of(samples).sorted_by(entry => -entry.score))
  expected = model.full_ranking(unread.flat_map(hits => copy hits), limits)

  var merge = plain_merge(3, limits)
  while not merge.is_settled() {
    needed = List.filled_by(3, i => i).filter(i => merge.needs(i))
    shard = needed[Sim.below(needed.size)]
    hits = copy unread[shard].first_items(page_size)
    unread[shard].remove_range(0, hits.size)
    merge.add_page(shard, if unread[shard].is_empty() { last(hits) } else { more(hits) })

    expect merge.list == model.full_ranking(merge.seen, limits)
    expect merge.list[..merge.certain_count()] == expected.first_items(merge.certain_count())
    for i in 0..3 { expect merge.needs(i) == could_reach_list(merge, i) }
  }

  expect merge.list == expected and merge.certain_count() == expected.size
}

test "a shard that starts over takes its results with it, but not another shard's copies" {
  var merge = two_shards()
  merge.add_page(0, more([hit(1, "a", 9), hit(2, "b", 8)]))
  merge.add_page(1, more([hit(2, "b", 8), hit(3, "a", 7)]))
  expect not merge.needs(1)

  merge.start_over(0)
  expect merge.list == [hit(2, "b", 8), hit(3, "a", 7)]
  expect merge.certain_count() == 0 and merge.needs(0) and merge.needs(1)
}

data Step { shard: model.Few, starts_over: Bool }

test "whenever shards start over, the list is that of the pages that are left" (
  contents: [List<Sample>; 3],
  steps: List<Step>,
  top: Small,
  per_site: Small,
) {
  limits = Limits { top, per_site }
  held = contents.map(samples => model.hits_of(samples).sorted_by(entry => -entry.score))
  expected = model.full_ranking(held.flat_map(hits => copy hits), limits)

  var merge = plain_merge(3, limits), sent = List.filled(3, List<Hit>())
  for step in steps {
    shard = step.shard % 3
    if step.starts_over {
      merge.start_over(shard)
      sent[shard].clear()
    } else {
      unread = held[shard][sent[shard].size..]
      hits = copy unread.first_items(2)
      merge.add_page(shard, if unread.size <= 2 { last(hits) } else { more(hits) })
      sent[shard].extend(hits)
    }

    expect merge.list == model.full_ranking(sent.flat_map(hits => copy hits), limits)
    expect merge.list[..merge.certain_count()] == expected.first_items(merge.certain_count())
  }
}

test "a result that starting over left out is listed if a later copy makes room for it" {
  var merge = plain_merge(3, Limits { top: 2, per_site: 1 })
  merge.add_page(0, last([hit(1, "a", 8), hit(2, "a", 7)]))
  merge.add_page(1, last([hit(1, "b", 9)]))
  merge.start_over(2)
  expect merge.list == [hit(1, "b", 9), hit(2, "a", 7)]
}

// ## Boosts

fn scored(doc: Int, site: Str, score: F64) -> Hit { hit(doc, site, scores.to_key(score)) }
fn up_to(bound: F64, hits: [Hit]) -> Page { Page { hits, rest: :at_most(scores.to_key(bound)) } }

fn with_boosts(top: Int, boosts: [(Text, scores.Boost)]) -> Merge {
  by_site = Map.of_pairs(boosts)
  Merge.new(2, Limits { top, per_site: 1 }, Frozen.of(Boosts.new(by_site)), broken: Set())
}

test "a shard's order and bound go by its own scores, and the list by the sums" {
  var merge = with_boosts(3, [("up", 10.0), ("down", -10.0)])
  merge.add_page(0, up_to(5.0, [scored(1, "down", 9.0), scored(2, "a", 8.0)]))
  merge.add_page(0, more([scored(3, "up", 5.0)]))
  expect merge.list == [scored(3, "up", 15.0), scored(2, "a", 8.0), scored(1, "down", -1.0)]
  expect merge.add_page(0, last([scored(4, "down", 6.0)])) fails Break {}
}

test "a position isn't certain while a boost could lift an unread result to it" {
  var merge = with_boosts(2, [("slight", 1.0), ("up", 3.0), ("down", -9.0)])
  merge.add_page(0, last([scored(1, "a", 9.0), scored(2, "b", 8.0)]))
  for (bound, certain) in [(6.0, 0), (5.5, 1), (5.0, 1), (4.5, 2)] {
    merge.add_page(1, up_to(bound, []))
    expect merge.certain_count() == certain and merge.needs(1) == (certain < 2)
  }
}

test "a boost stops counting once its website is full of sums that it can't match" {
  var merge = with_boosts(2, [("up", 1000.0)])
  merge.add_page(0, last([scored(1, "a", 9.0), scored(7, "up", 5.0)]))
  merge.add_page(1, up_to(5.0, []))
  expect merge.certain_count() == 0 and merge.needs(1)

  merge.add_page(1, up_to(4.0, []))
  expect merge.certain_count() == 2 and merge.is_settled()
}

test "a boost counts again if a copy on another website makes room in its own" {
  var merge = with_boosts(2, [("up", 5.0)])
  merge.add_page(0, up_to(4.0, [scored(1, "a", 8.0), scored(2, "b", 7.0), scored(3, "up", 5.0)]))
  expect not merge.needs(0)

  merge.add_page(1, last([scored(3, "c", 11.0)]))
  expect merge.certain_count() == 1 and merge.needs(0)
}

test "a lower score that rounds to the same sum can still displace a result" {
  var merge = with_boosts(1, [("up", 1_000_000.0)])
  merge.add_page(0, last([scored(7, "up", 2e-12)]))
  merge.add_page(1, up_to(1e-12, []))
  expect merge.certain_count() == 0 and merge.needs(1)

  merge.add_page(1, last([scored(3, "up", 1e-12)]))
  expect merge.list == [scored(3, "up", 1_000_000.0)]
}

test "starting over doesn't boost the remaining results again" {
  var merge = with_boosts(2, [("up", 1.5)])
  merge.add_page(0, last([scored(1, "up", 2.0)]))
  merge.start_over(1)
  expect merge.list == [scored(1, "up", 3.5)]
}
