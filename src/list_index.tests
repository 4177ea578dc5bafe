import random
import ./model { Sample, Small }
import ./ranking { hit }

fn list_after(pages: [List<Hit>], limits: Limits) -> List<Hit> {
  var index = ListIndex.new(), list = List<Hit>(), seen = List<Hit>()
  for hits in pages { index.update(edit list, edit seen, hits, limits) }
  list
}

const one_each = Limits { top: 3, per_site: 1 }

test "a displaced document's copy on another website stands in for it" {
  expect list_after([[hit(1, "a", 5), hit(1, "b", 4)], [hit(2, "a", 9)]], one_each)
    == [hit(2, "a", 9), hit(1, "b", 4)]
}

test "a document that moves to another website makes room in its old one" {
  expect list_after([[hit(1, "a", 5), hit(2, "a", 4)], [hit(1, "b", 9)]], one_each)
    == [hit(1, "b", 9), hit(2, "a", 4)]
}

test "a page that's too large to insert is sorted, and the next one is inserted again" {
  tied = List.filled_by(1000, i => hit(1000 - i, "site{i}", 1))
  list = list_after([tied, [hit(0, "site0", 1)]], Limits { top: 2000, per_site: 1 })
  expect list.map(entry => entry.doc) == List.filled_by(1000, doc => doc)
}

test "matches the model, whatever the pages" (
  samples: List<List<Sample>>,
  top: Small,
  per_site: Small,
) {
  pages = samples.map(page => model.hits_of(page))
  limits = Limits { top, per_site }
  expect list_after(pages, limits) == model.full_ranking(pages.flat_map(hits => copy hits), limits)
}

// Document d is on websites d and d + 1, so one newcomer moves every document along. The longer
// chain is given up partway, and sorted.
test "a chain of stand-ins is followed to its end, and back again" {
  length = each(5, 2000)
  chain = List.filled_by(2 * length, i => hit(i / 2, ((i + 1) / 2).zero_pad(4), 1))
  limits = Limits { top: 5000, per_site: 1 }
  newcomer = hit(-1, "0000", 2)
  expect list_after([chain, [newcomer]], limits)
    == [newcomer] + List.filled_by(length, doc => chain[2 * doc + 1])

  moved = hit(-1, "elsewhere", 3)
  expect list_after([chain, [newcomer], [moved]], limits)
    == [moved] + List.filled_by(length, doc => chain[2 * doc])
}

test "matches the model after every page of a long search that's full of copies" (
  seed: Int,
  top: Small,
  per_site: Small,
) {
  limits = Limits { top: 4 * top, per_site }
  var rng = random.new(seed), index = ListIndex.new(), list = List<Hit>(), seen = List<Hit>()
  for page in 0..40 {
    hits = List.filled_by(3, _ => hit(rng.below(20), "site{rng.below(8)}", rng.below(page + 5)))
    index.update(edit list, edit seen, hits, limits)
    expect list == model.full_ranking(seen, limits)
  }
}
