// What the plan adds to the scores of some websites' results.
import ./ranking { Hit }
import ./scores { Boost }

// `favored` has the websites whose boosts are above 0, with the largest first.
pub type Boosts { by_site: Map<Text, Boost>, pub readonly favored: List<Text> }
  claim every site: Text { @favored.has(site) == ((@by_site.get(site) else 0.0) > 0.0) }
  claim every j in 0..@favored.size {
    every i in 0..j {
      (@by_site.get(@favored[i]) else 0.0) >= (@by_site.get(@favored[j]) else 0.0)
    }
  }

pub fn Boosts.new(take by_site: Map<Text, Boost>) -> Boosts {
  claim every site: Text { result.of(site) == (by_site.get(site) else 0.0) }

  var favored = by_site.keys().filter(site => by_site[site] > 0.0)
  favored.sort_with((a, b) => by_site[a] > by_site[b])
  Boosts { by_site, favored }
}

pub fn Boosts.of(self, site: Str) -> Boost { @by_site.get(site) else 0.0 }

pub fn Boosts.added_to(self, hit: Hit) -> Hit {
  Hit { ..hit, score: scores.add(hit.score, @of(hit.site)) }
}

pub spec fn Boosts.added_to_all(self, hits: [Hit]) -> [Hit] { hits.map(hit => @added_to(hit)) }
