// A slow, plain model of the spec, which calls none of the program's code.
import ./ranking { Hit, Limits }

// Generated values are few, so that documents, websites and scores often collide.
pub type Few = Int where 0 <= it <= 5
pub type Small = Int where 1 <= it <= 4

pub table Site | host: Str {
  a            | "a.example"
  b            | "b.example"
  c            | "c.example"
}

pub data Sample { doc: Few, site: Site, score: Few }

pub fn hits_of(samples: [Sample]) -> List<Hit> {
  samples.map(sample => Hit { doc: sample.doc, site: sample.site.host, score: sample.score })
}

// Takes the best result that's left, and strikes out the ones that it makes ineligible.
pub fn full_ranking(hits: [Hit], limits: Limits) -> List<Hit> {
  var left = copy hits, list = List<Hit>()
  while list.size < limits.top {
    best = copy (left.min_by(hit => (-hit.score, hit.doc, hit.site[..])) else break)
    list.push(best)
    is_site_full = list.count(hit => hit.site == best.site) == limits.per_site
    left.retain(hit => hit.doc != best.doc and not (is_site_full and hit.site == best.site))
  }

  list
}
