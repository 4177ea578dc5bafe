import ./model { Sample, Small }

fn hit(doc: Int, site: Str, score: Int) -> Hit { Hit { doc, site, score } }

fn list_after(pages: [List<Hit>], limits: Limits) -> List<Hit> {
  var index = ListIndex.new(), list = List<Hit>(), seen = List<Hit>()
  for hits in pages { index.update(edit list, edit seen, hits, limits) }
  list
}

const one_each = Limits { top: 3, per_site: 1 }

test "a displaced document's copy on another website stands in for it" {
  expect list_after([[hit(1, "a", 5), hit(1, "b", 4)], [hit(2, "a", 9)]], one_each)
    == [hit(2, "a", 9), hit(1, "b", 4)]
}

test "a document that moves to another website makes room in its old one" {
  expect list_after([[hit(1, "a", 5), hit(2, "a", 4)], [hit(1, "b", 9)]], one_each)
    == [hit(1, "b", 9), hit(2, "a", 4)]
}

test "a page that's too large to insert is sorted, and the next one is inserted again" {
  tied = List.filled_by(1000, i => hit(1000 - i, "site{i}", 1))
  list = list_after([tied, [hit(0, "site0", 1)]], Limits { top: 2000, per_site: 1 })
  expect list.map(entry => entry.doc) == List.filled_by(1000, doc => doc)
}

test "matches the model, whatever the pages" (
  samples: List<List<Sample>>,
  top: Small,
  per_site: Small,
) {
  pages = samples.map(page => model.hits_of(page))
  limits = Limits { top, per_site }
  expect list_after(pages, limits) == model.full_ranking(pages.flat_map(hits => copy hits), limits)
}
