// Turns a heap of results into a ranking: best first, with each document once, and only so many
// from each website.

pub type Count = Int where it >= 1

// One result from a shard.
pub data Hit { doc: Int, site: Text, score: Int }

// A ranking has at most `top` results, and at most `per_site` of them are from one website.
pub data Limits { top: Count, per_site: Count }

// The website only decides between two copies of one document, so that arrival never does.
pub fn outranks(a: Hit, b: Hit) -> Bool {
  claim if a.score > b.score { result }
  claim if a.score == b.score and a.doc < b.doc { result }
  claim if a.score < b.score or (a.score == b.score and a.doc > b.doc) { not result }

  if a.score != b.score { return a.score > b.score }
  if a.doc != b.doc { return a.doc < b.doc }
  a.site < b.site
}

// Whether the limits would allow `hit` as the next entry of `list`.
pub spec fn fits(list: [Hit], hit: Hit, limits: Limits) -> Bool {
  list.size < limits.top
    and not list.any(entry => entry.doc == hit.doc)
    and list.count(entry => entry.site == hit.site) < limits.per_site
}

// Whether `hit` is the best of the `hits` that could follow `list`.
pub spec fn is_next(list: [Hit], hit: Hit, hits: [Hit], limits: Limits) -> Bool {
  hits.has(hit)
    and fits(list, hit, limits)
    and every rival in hits { not (fits(list, rival, limits) and outranks(rival, hit)) }
}

// Each position holds the best result that fits there, and the list goes on until none fits.
pub spec fn is_ranking(list: [Hit], hits: [Hit], limits: Limits) -> Bool {
  (every i in 0..list.size { is_next(list[..i], list[i], hits, limits) })
    and every hit in hits { not fits(list, hit, limits) }
}

pub fn rank(hits: [Hit], limits: Limits) -> List<Hit> {
  claim is_ranking(result, hits, limits)

  var sorted = copy hits
  sorted.sort_with((a, b) => outranks(a, b))
  pick(sorted, limits)
}

fn pick(hits: [Hit], limits: Limits) -> List<Hit> {
  proved require every j in 0..hits.size {
    every i in 0..j { not outranks(hits[j], hits[i]) }
  }

  claim is_ranking(result, hits, limits)

  var list = List<Hit>(), docs = Set<Int>(), site_counts = Map<Text, Int>()
  for at, hit in hits {
    invariant every doc: Int { docs.has(doc) == list.any(entry => entry.doc == doc) }
    invariant every site: Text {
      (site_counts.get(site) else 0) == list.count(entry => entry.site == site)
    }

    invariant every i in 0..list.size { is_next(list[..i], list[i], hits, limits) }
    invariant every i in 0..at { not fits(list, hits[i], limits) }

    if list.size >= limits.top { break }
    from_site = site_counts.get(hit.site) else 0
    if docs.has(hit.doc) or from_site >= limits.per_site { continue }
    docs.add(hit.doc)
    site_counts[hit.site] = from_site + 1
    list.push(hit)
  }

  list
}

// Whether two collections have the same results, apart from their order and any repeats.
pub spec fn has_same_hits(a: [Hit], b: [Hit]) -> Bool {
  (every hit in a { b.has(hit) }) and every hit in b { a.has(hit) }
}

// Whether the website's share of the list is filled by results that score more than this.
pub spec fn shuts_out(list: [Hit], site: Str, score: Int, limits: Limits) -> Bool {
  list.count(entry => entry.site == site) >= limits.per_site
    and every entry in list { entry.site != site or entry.score > score }
}

// Further results leave the first `count` positions alone, if each scores below those positions, or
// below all of a full website's.
pub proof fn lower_scores_keep_prefix(
  list: [Hit],
  hits: [Hit],
  later_list: [Hit],
  later_hits: [Hit],
  limits: Limits,
  count: Int,
) {
  require is_ranking(list, hits, limits), is_ranking(later_list, later_hits, limits)
  require 0 <= count <= list.size
  require every hit in hits { later_hits.has(hit) }
  require every hit in later_hits {
    hits.has(hit)
      or shuts_out(list, hit.site, hit.score, limits)
      or every i in 0..count { hit.score < list[i].score }
  }

  claim count <= later_list.size and later_list[..count] == list[..count]

  if count > 0 {
    at = count - 1
    lower_scores_keep_prefix(list, hits, later_list, later_hits, limits, at)
    prove is_next(list[..at], list[at], hits, limits)

    // A website that's full of higher scores was already full above this position.
    ranking_is_tidy(list, hits, limits)
    rival = later_list[at]
    prove not shuts_out(list, rival.site, rival.score, limits)
  }
}

pub proof fn arrival_order_is_ignored(a: [Hit], b: [Hit], limits: Limits) {
  require has_same_hits(a, b)
  claim rank(a, limits) == rank(b, limits)

  lower_scores_keep_prefix(rank(a, limits), a, rank(b, limits), b, limits, rank(a, limits).size)
  lower_scores_keep_prefix(rank(b, limits), b, rank(a, limits), a, limits, rank(b, limits).size)
}

// What a reader would notice if the definition of a ranking were wrong.
pub proof fn ranking_is_tidy(list: [Hit], hits: [Hit], limits: Limits) {
  require is_ranking(list, hits, limits)
  claim list.size <= limits.top
  claim every j in 0..list.size {
    every i in 0..j { list[i].doc != list[j].doc }
  }

  claim every j in 0..list.size {
    every i in 0..j {
      list[i].score > list[j].score
        or (list[i].score == list[j].score and list[i].doc < list[j].doc)
    }
  }

  claim every site: Text { list.count(entry => entry.site == site) <= limits.per_site }

  prove every site: Text { list.count(entry => entry.site == site) <= limits.per_site } by {
    prefix_keeps_share(list, hits, limits, site, list.size)
  }
}

proof fn prefix_keeps_share(list: [Hit], hits: [Hit], limits: Limits, site: Text, count: Int) {
  require is_ranking(list, hits, limits), 0 <= count <= list.size
  claim list[..count].count(entry => entry.site == site) <= limits.per_site

  if count > 0 { prefix_keeps_share(list, hits, limits, site, count - 1) }
}
