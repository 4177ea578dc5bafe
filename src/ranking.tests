import ./model { Sample, Small }

pub fn hit(doc: Int, site: Str, score: Int) -> Hit { Hit { doc, site, score } }

const roomy = Limits { top: 10, per_site: 10 }

expect rank([], roomy) == []

test "higher scores come first, and equal scores go by document number" {
  hits = [hit(9, "a", 5), hit(2, "z", 5), hit(30, "a", 7), hit(10, "a", 5)]
  expect rank(hits, roomy).map(entry => entry.doc) == [30, 2, 9, 10]
}

test "a document is listed once, with its best score" {
  expect rank([hit(1, "a", 3), hit(1, "a", 8), hit(1, "a", 8)], roomy) == [hit(1, "a", 8)]
}

test "a duplicate doesn't use up its website's share" {
  hits = [hit(1, "a", 9), hit(1, "a", 8), hit(2, "a", 7), hit(3, "a", 6), hit(4, "b", 1)]
  expect rank(hits, Limits { top: 3, per_site: 2 }).map(entry => entry.doc) == [1, 2, 4]
}

test "a copy on another website stands in when the best copy's website is full" {
  hits = [hit(1, "a", 9), hit(2, "a", 8), hit(2, "b", 4)]
  expect rank(hits, Limits { top: 3, per_site: 1 }) == [hit(1, "a", 9), hit(2, "b", 4)]
}

test "matches the model, in either order" (samples: List<Sample>, top: Small, per_site: Small) {
  hits = model.hits_of(samples)
  limits = Limits { top, per_site }
  expect rank(hits, limits) == model.full_ranking(hits, limits)
  expect rank(hits.reversed(), limits) == model.full_ranking(hits, limits)
}
