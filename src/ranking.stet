// Turns a heap of results into a ranking: best first, with each document once, and only so many
// from each website.

pub type Count = Int where it >= 1

// One result from a shard.
pub data Hit { doc: Int, site: Text, score: Int }

// A ranking has at most `top` results, and at most `per_site` of them are from one website.
pub data Limits { top: Count, per_site: Count }

// The website only decides between two copies of one document, so that arrival never does.
pub fn outranks(a: Hit, b: Hit) -> Bool {
  claim if a.score > b.score { result }
  claim if a.score == b.score and a.doc < b.doc { result }

  if a.score != b.score { return a.score > b.score }
  if a.doc != b.doc { return a.doc < b.doc }
  a.site < b.site
}

// Whether the limits would allow `hit` as the next entry of `list`.
pub spec fn fits(list: [Hit], hit: Hit, limits: Limits) -> Bool {
  list.size < limits.top
    and not list.any(entry => entry.doc == hit.doc)
    and list.count(entry => entry.site == hit.site) < limits.per_site
}

// Whether `hit` is the best of the `hits` that could follow `list`.
pub spec fn is_next(list: [Hit], hit: Hit, hits: [Hit], limits: Limits) -> Bool {
  hits.has(hit)
    and fits(list, hit, limits)
    and every rival in hits { not (fits(list, rival, limits) and outranks(rival, hit)) }
}

// Each position holds the best result that fits there, and the list goes on until none fits.
pub spec fn is_ranking(list: [Hit], hits: [Hit], limits: Limits) -> Bool {
  (every i in 0..list.size { is_next(list[..i], list[i], hits, limits) })
    and every hit in hits { not fits(list, hit, limits) }
}

pub fn rank(hits: [Hit], limits: Limits) -> List<Hit> {
  claim is_ranking(result, hits, limits)

  var sorted = copy hits
  sorted.sort_with((a, b) => outranks(a, b))
  pick(sorted, limits)
}

fn pick(hits: [Hit], limits: Limits) -> List<Hit> {
  proved require every j in 0..hits.size {
    every i in 0..j { not outranks(hits[j], hits[i]) }
  }

  claim is_ranking(result, hits, limits)

  var list = List<Hit>(), docs = Set<Int>(), site_counts = Map<Text, Int>()
  for at, hit in hits {
    invariant every doc: Int { docs.has(doc) == list.any(entry => entry.doc == doc) }
    invariant every site: Text {
      (site_counts.get(site) else 0) == list.count(entry => entry.site == site)
    }

    invariant every i in 0..list.size { is_next(list[..i], list[i], hits, limits) }
    invariant every i in 0..at { not fits(list, hits[i], limits) }

    if list.size >= limits.top { break }
    from_site = site_counts.get(hit.site) else 0
    if docs.has(hit.doc) or from_site >= limits.per_site { continue }
    docs.add(hit.doc)
    site_counts[hit.site] = from_site + 1
    list.push(hit)
  }

  list
}
