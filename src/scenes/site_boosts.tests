// The plan's boosts for websites.
import server/scenarios { CommandResult, FakeResponse, Peers, run_command }
import ./fake_shards { FakeShards, hold, numbered_hits, script, times_asked }
import ./plans { TestPlan, with_plan }
import ./runs { docs, go_on, refusal_of, reports_in, resumable, with_numbered_shard }

with scenarios
with Peers = FakeShards {}

test "a plan may boost any websites, or none, by up to a million either way" {
  boosts = each(
    `{"wiki.example": 1.5, "www.wiki.example": 0, "best.example": 1000000, "farm.example": -1000000}`,
    "\{\}",
  )
  with_plan(TestPlan { shards: ["a"], site_boosts: boosts }, () => {
    expect run_command("plan") == CommandResult {}
  })
}

test "any other boosts are refused, by the field's name" {
  boosts = each(
    `{"wiki.example": "1.5"}`,
    `{"wiki.example": "NaN"}`,
    `{"wiki.example": null}`,
    `{"wiki.example": true}`,
    `{"wiki.example": 1e999}`,
    `{"wiki.example": 1000000.5}`,
    `{"farm.example": -1000000.5}`,
    `{"wiki.example": 1, "WIKI.example.": 1}`,
    `{"wiki.example": 1, "wiki.example": 1}`,
    `{".": 2}`,
    `{"": 0}`,
    `["wiki.example"]`,
    `[["wiki.example", 1]]`,
    "[]",
    "null",
    "1.5",
  )
  with_plan(TestPlan { shards: ["a"], site_boosts: boosts }, () => {
    expect refusal_of("plan").contains("site_boosts")
  })
}

const mixed_page = `{"next":null,"results":[{"doc":1,"site":"farm.example","score":9},`
  + `{"doc":2,"site":"news.example","score":8},{"doc":4,"site":"farm.example","score":7.5},`
  + `{"doc":3,"site":"wiki.example","score":7},{"doc":5,"site":"en.wiki.example","score":6},`
  + `{"doc":2,"site":"wiki.example","score":5}]}`

// The settled ranking of `mixed_page`, as each result's document, score and website.
fn boosted_ranking(plan: TestPlan) -> Text {
  script("a", [FakeResponse { body: mixed_page }])
  var ranking = ""
  with_plan(plan, () => {
    run = run_command("plan queries")
    [report] = reports_in(run.stdout) else panic("expected one report")
    expect run.exit_code == 0 and report.settled and times_asked("a") == 1
    ranking = report.results
      .map(result => "{result.doc} ({result.score}) {result.site.trim_suffix(".example")}")
      .join(", ")
  })

  ranking
}

test "a negative boost moves a website down, even below 0" {
  expect boosted_ranking(TestPlan { site_boosts: `{"farm.example":-10}` })
    == "2 (8) news, 3 (7) wiki, 5 (6) en.wiki, 1 (-1) farm, 4 (-2.5) farm"
}

test "a boost's name may be spelled any way, and equal sums go by document number" {
  expect boosted_ranking(TestPlan { site_boosts: `{"Wiki.Example.":1}`, top: 3 })
    == "1 (9) farm, 2 (8) news, 3 (8) wiki"
}

test "a document's best copy has the best sum, and a subdomain isn't boosted" {
  expect boosted_ranking(TestPlan { site_boosts: `{"wiki.example":4}` })
    == "3 (11) wiki, 1 (9) farm, 2 (9) wiki, 4 (7.5) farm, 5 (6) en.wiki"
}

test "a boosted website has only its usual share" {
  expect boosted_ranking(TestPlan { site_boosts: `{"wiki.example":4}`, per_site: 1 })
    == "3 (11) wiki, 1 (9) farm, 2 (8) news, 5 (6) en.wiki"
}

test "a boost of 0, or for a website that no shard has, leaves the ranking as it is" {
  site_boosts: Text? = each(`{"wiki.example":0,"other.example":3}`, none)
  expect boosted_ranking(TestPlan { site_boosts })
    == "1 (9) farm, 2 (8) news, 4 (7.5) farm, 3 (7) wiki, 5 (6) en.wiki"
}

test "a shard is read as deep as a boost could matter, and no deeper" {
  hold("a", numbered_hits())
  (boosts, expected, pages) = each(
    (`{"site9":7.5}`, [1, 9], 10),
    (`{"site9":1000000}`, [9, 1], 10),
    (`{"absent":3}`, [1, 2], 6),
    (`{"site1":-1000000}`, [2, 3], 4),
    (`{"site1":0,"site9":-0.0}`, [1, 2], 3),
  )
  with_plan(TestPlan { top: 2, per_site: 1, page_size: 1, site_boosts: boosts }, () => {
    run = run_command("plan queries")
    expect run.exit_code == 0 and docs(reports_in(run.stdout)[0]) == expected
    expect times_asked("a") == pages
  })
}

test "kept pages have the shard's own scores, so each run adds just its own boosts" {
  with_numbered_shard(() => {
    plan = TestPlan { ..resumable, top: 2, site_boosts: `{"site2":1.5}` }
    first = go_on(plan)
    expect first.asked == ["p1", "p2", "p3"] and first.settles([2, 1])
    expect first.last.results[0].score == 99.5 and go_on(plan).repeats(first)

    plain = go_on(TestPlan { ..resumable, top: 2 })
    expect plain.asked.is_empty() and plain.last.results.map(result => result.score) == [99.0, 98.0]

    deeper = go_on(TestPlan { ..resumable, top: 2, site_boosts: `{"site4":4}` })
    expect deeper.asked == ["p4", "p5", "p6"] and deeper.settles([4, 1])
  })
}
