// These tests run the real main against fake shards, on a simulated network and clock.
import json
import server/scenarios {
  CommandResult, FakeResponse, Peers, checkpoint, run_command, set_peer, start_command, wait,
  write_file,
}
import ./merge { Page }
import ./progress_format { Label, first_line }
import ./ranking { Hit, hit }
import ./report { OpenShard }
import ./scores
import ./shards { Reply }
import ./scenes/fake_shards { FakeShards, hold, numbered_hits, page, script, times_asked }
import ./scenes/plans { TestPlan, with_plan }
import ./scenes/runs {
  docs, dropped_line, go_on, hits_in, one_unsettled, progress_command, refusal_of, reports_in,
  resumable, run_again, with_numbered_shard,
}

with scenarios
with Peers = FakeShards {}

// ## Running the tool

// Runs a scene that has this text in the file "plan", and one query in the file "queries".
pub fn with_plan_file(plan_text: Str, scene: fn()) {
  scenarios.run(main, autostart: false, files: [("plan", plan_text), ("queries", "cats\n")], scene)
}

// ## Tests

test "by default, it lists 10 with 2 from a website, asks for 20, and runs 4 searches at once" {
  hold("only", List.filled_by(30, i => hit(i, "site{i / 3}", 100 - i)))
  with_plan(TestPlan { deadlines_ms: [60000] }, () => {
    set_peer("only", :slow(2s))
    since = checkpoint()
    process = start_command("plan", piped_input: "q\n".repeat(5))
    wait(1s)
    calls = since.outgoing_calls("GET /search")
    expect calls.size == 4 and calls.all(call => call.contains("?q=q&limit=20 "))

    expect process.wait_for_exit(1m) == 0
    expect docs(reports_in(process.stdout())[0]) == [0, 1, 3, 4, 6, 7, 9, 10, 12, 13]
  })
}

test "a website's spellings share one limit, and a subdomain has its own" {
  sites = ["A.example", "a.example.", "www.a.example"]
  script("only", [page(List.filled_by(3, i => hit(i, sites[i], 9 - i)))])
  with_plan(TestPlan { per_site: 1 }, () => {
    expect hits_in(reports_in(run_command("plan queries").stdout)[0])
      == [hit(0, "a.example", 9), hit(2, "www.a.example", 7)]
  })
}

test "blank lines are skipped, and an empty batch writes nothing" {
  hold("only", [])
  with_plan(TestPlan {}, () => {
    run = run_command("plan", input: "\n red panda \r\n \n")
    expect reports_in(run.stdout).map(report => report.query) == ["red panda"]
    expect run_command("plan") == CommandResult {}
  })
}

table BadPlan   | fields: Str                      | message: Str {
  no_shards     | `"shards":[],"deadlines_ms":[1]` | "needs at least one shard"
  no_deadline   | `"shards":[{"name":"a","url":"http://a"}],"deadlines_ms":[]` | "rising order"
  same_deadline | `"shards":[{"name":"a","url":"http://a"}],"deadlines_ms":[5,5]` | "rising order"
  no_room       | `"shards":[{"name":"a","url":"http://a"}],"deadlines_ms":[1],"top":0` | "at least 1"
  misspelled    | `"shards":[{"name":"a","url":"http://a"}],"deadlines_ms":[1],"persite":1` | "persite"
  bad_url       | `"shards":[{"name":"a","url":"ftp://a"}],"deadlines_ms":[1]` | "http or https URL"
  user_in_url   | `"shards":[{"name":"a","url":"http://me@a"}],"deadlines_ms":[1]` | "http or https URL"
  fragment      | `"shards":[{"name":"a","url":"http://a#b"}],"deadlines_ms":[1]` | "http or https URL"
  same_name     | `"shards":[{"name":"a","url":"http://a"},{"name":"a","url":"http://b"}],"deadlines_ms":[1]` | "two shards are named a"
}

test "a bad plan is refused" {
  bad = each(BadPlan.all)
  with_plan_file("\{{bad.fields}\}", () => {
    run = run_command("plan", input: "cats\n")
    expect run.exit_code == 2 and run.stdout == "" and run.stderr.contains(bad.message)
  })
}

test "the read limit and the timeout are whole numbers of 1 or more" {
  field = each("read_limit_bytes", "request_timeout_ms")
  value = each("0", "-1", "1.5", "1e30", `"100MB"`, `"100"`)
  with_plan(TestPlan { shards: ["a"], raw_field: "\"{field}\":{value}" }, () => {
    run = run_command("plan")
    expect run.exit_code == 2 and run.stdout == "" and run.stderr.contains(field)
  })
}

test "a plan may have the smallest read limit, and a timeout that's longer than its deadline" {
  with_plan(TestPlan { shards: ["a"], request_timeout_ms: 5000, read_limit_bytes: 1 }, () => {
    expect run_command("plan") == CommandResult {}
  })
}

test "bad arguments are refused before any shard is asked" {
  hold("only", [])
  arguments = each("", "plan queries extra", "plan --top 3")
  with_plan(TestPlan {}, () => {
    run = run_command(arguments, input: "cats\n")
    expect run.exit_code == 2 and run.stdout == "" and Peers.asked.is_empty()
  })
}

test "queries that can't be read are refused before any shard is asked" {
  hold("only", [])
  with_plan(TestPlan {}, () => {
    write_file("binary", ['a', '\n', 255])
    expect run_command("plan binary").exit_code == 2
    expect run_command("plan missing")
      == CommandResult { exit_code: 2, stderr: "topshards: \"missing\": no such file or folder\n" }
    expect Peers.asked.is_empty()
  })
}

test "a reader that goes away ends the batch" {
  hold("only", [])
  with_plan(TestPlan {}, () => {
    process = start_command("plan queries")
    process.close_output()
    expect process.wait_for_exit(1m) == 3
  })
}

// ## A shard that was caught breaking its order

// An earlier version wrote this, when it didn't say why pages were discarded.
const file_with_discard: [u8] = embed "samples/discard.progress"

test "a discard in an older file isn't taken for a break" {
  with_plan(TestPlan { shards: ["a"], index_version: "v1", top: 3, page_size: 2 }, () => {
    write_file("kept", file_with_discard)
    run = run_again()
    expect run.asked.is_empty() and run.settles([1, 2, 3]) and run.last.certain == 3
  })
}

// ## Files as this version writes them, which later ones have to read

const file_of_two_shards: [u8] = embed "samples/two_shards.progress"
const file_of_four_pages: [u8] = embed "samples/four_pages.progress"
const file_with_break: [u8] = embed "samples/break.progress"

// This one also has a half-written end.
const file_that_started_over: [u8] = embed "samples/started_over.progress"

test "a file that has every page gives all of the lines, with no shard to ask" {
  plan = TestPlan {
    shards: ["east", "west"],
    index_version: "v1",
    deadlines_ms: [500, 1000],
    per_site: 1,
  }

  with_plan(plan, () => {
    write_file("kept", file_of_two_shards)
    run = run_again("\n  red panda \n")
    ending = `"settled":true,"certain":4,"results":[`
      + `{"rank":1,"doc":41,"site":"zoo.example","score":9.5,"certain":true},`
      + `{"rank":2,"doc":18,"site":"news.example","score":7.25,"certain":true},`
      + `{"rank":3,"doc":30,"site":"wiki.example","score":7.25,"certain":true},`
      + `{"rank":4,"doc":7,"site":"mirror.example","score":6,"certain":true}],"waiting_on":[]}`
    expect run.asked.is_empty() and run.settles([41, 18, 30, 7])
    expect run.result.stdout.lines() == [
      `{"query":"red panda","deadline_ms":500,` + ending,
      `{"query":"red panda","deadline_ms":1000,` + ending,
    ]
  })
}

test "a file's pages are used up to the read limit, and the rest once it's raised" {
  with_numbered_shard(() => {
    write_file("kept", file_of_four_pages)
    first = go_on(TestPlan { ..resumable, read_limit_bytes: 200 })
    expect first.asked.is_empty() and first.result.exit_code == 1 and first.last.certain == 1
    expect hits_in(first.last) == [hit(1, "w1.example", 9), hit(2, "w2.example", 8)]
    expect first.result.stderr == dropped_line("a", "read limit reached", "q") + one_unsettled

    second = go_on(resumable, "q\nq\n")
    expect second.asked.is_empty() and second.settles([1, 2, 3, 4]) and second.last.certain == 4
    expect reports_in(second.result.stdout) == [second.last, second.last]
  })
}

test "a file's break leaves nothing certain until the shard's last page is used" {
  plan = TestPlan { ..resumable, shards: ["a", "b"], top: 1 }
  with_plan(TestPlan { ..plan, read_limit_bytes: 200 }, () => {
    write_file("kept", file_with_break)
    first = run_again()
    expect first.asked.is_empty() and first.result.exit_code == 1
    expect hits_in(first.last) == [hit(3, "b.example", 7)] and first.last.certain == 0
    expect first.last.waiting_on == [OpenShard { shard: "a", error: "read limit reached" }]

    second = go_on(plan)
    expect second.asked.is_empty() and second.settles([3]) and second.last.certain == 1
  })
}

test "a file has only the pages since a shard started over" {
  with_numbered_shard(() => {
    write_file("kept", file_that_started_over)
    run = run_again()
    expect run.asked.is_empty() and run.settles([11]) and run.last.certain == 1
    expect hits_in(run.last) == [hit(11, "new.example", 5)]
  })
}

test "a file with one name changed is refused" {
  with_numbered_shard(() => {
    write_file("kept", file_of_four_pages.replace("w2.example", "w9.example"))
    expect refusal_of(progress_command).contains("damaged")
  })
}

// ## Boosts

test "a plan may boost any websites, or none, by up to a million either way" {
  boosts = each(
    `{"wiki.example": 1.5, "www.wiki.example": 0, "best.example": 1000000, "farm.example": -1000000}`,
    "\{\}",
  )
  with_plan(TestPlan { shards: ["a"], site_boosts: boosts }, () => {
    expect run_command("plan") == CommandResult {}
  })
}

test "any other boosts are refused, by the field's name" {
  boosts = each(
    `{"wiki.example": "1.5"}`,
    `{"wiki.example": "NaN"}`,
    `{"wiki.example": null}`,
    `{"wiki.example": true}`,
    `{"wiki.example": 1e999}`,
    `{"wiki.example": 1000000.5}`,
    `{"farm.example": -1000000.5}`,
    `{"wiki.example": 1, "WIKI.example.": 1}`,
    `{"wiki.example": 1, "wiki.example": 1}`,
    `{".": 2}`,
    `{"": 0}`,
    `["wiki.example"]`,
    `[["wiki.example", 1]]`,
    "[]",
    "null",
    "1.5",
  )
  with_plan(TestPlan { shards: ["a"], site_boosts: boosts }, () => {
    expect refusal_of("plan").contains("site_boosts")
  })
}

const mixed_page = `{"next":null,"results":[{"doc":1,"site":"farm.example","score":9},`
  + `{"doc":2,"site":"news.example","score":8},{"doc":4,"site":"farm.example","score":7.5},`
  + `{"doc":3,"site":"wiki.example","score":7},{"doc":5,"site":"en.wiki.example","score":6},`
  + `{"doc":2,"site":"wiki.example","score":5}]}`

// The settled ranking of `mixed_page`, as each result's document, score and website.
fn boosted_ranking(plan: TestPlan) -> Text {
  script("a", [FakeResponse { body: mixed_page }])
  var ranking = ""
  with_plan(plan, () => {
    run = run_command("plan queries")
    [report] = reports_in(run.stdout) else panic("expected one report")
    expect run.exit_code == 0 and report.settled and times_asked("a") == 1
    ranking = report.results
      .map(result => "{result.doc} ({result.score}) {result.site.trim_suffix(".example")}")
      .join(", ")
  })

  ranking
}

test "a negative boost moves a website down, even below 0" {
  expect boosted_ranking(TestPlan { site_boosts: `{"farm.example":-10}` })
    == "2 (8) news, 3 (7) wiki, 5 (6) en.wiki, 1 (-1) farm, 4 (-2.5) farm"
}

test "a boost's name may be spelled any way, and equal sums go by document number" {
  expect boosted_ranking(TestPlan { site_boosts: `{"Wiki.Example.":1}`, top: 3 })
    == "1 (9) farm, 2 (8) news, 3 (8) wiki"
}

test "a document's best copy has the best sum, and a subdomain isn't boosted" {
  expect boosted_ranking(TestPlan { site_boosts: `{"wiki.example":4}` })
    == "3 (11) wiki, 1 (9) farm, 2 (9) wiki, 4 (7.5) farm, 5 (6) en.wiki"
}

test "a boosted website has only its usual share" {
  expect boosted_ranking(TestPlan { site_boosts: `{"wiki.example":4}`, per_site: 1 })
    == "3 (11) wiki, 1 (9) farm, 2 (8) news, 5 (6) en.wiki"
}

test "a boost of 0, or for a website that no shard has, leaves the ranking as it is" {
  site_boosts: Text? = each(`{"wiki.example":0,"other.example":3}`, none)
  expect boosted_ranking(TestPlan { site_boosts })
    == "1 (9) farm, 2 (8) news, 4 (7.5) farm, 3 (7) wiki, 5 (6) en.wiki"
}

test "a shard is read as deep as a boost could matter, and no deeper" {
  hold("a", numbered_hits())
  (boosts, expected, pages) = each(
    (`{"site9":7.5}`, [1, 9], 10),
    (`{"site9":1000000}`, [9, 1], 10),
    (`{"absent":3}`, [1, 2], 6),
    (`{"site1":-1000000}`, [2, 3], 4),
    (`{"site1":0,"site9":-0.0}`, [1, 2], 3),
  )
  with_plan(TestPlan { top: 2, per_site: 1, page_size: 1, site_boosts: boosts }, () => {
    run = run_command("plan queries")
    expect run.exit_code == 0 and docs(reports_in(run.stdout)[0]) == expected
    expect times_asked("a") == pages
  })
}

test "kept pages have the shard's own scores, so each run adds just its own boosts" {
  with_numbered_shard(() => {
    plan = TestPlan { ..resumable, top: 2, site_boosts: `{"site2":1.5}` }
    first = go_on(plan)
    expect first.asked == ["p1", "p2", "p3"] and first.settles([2, 1])
    expect first.last.results[0].score == 99.5 and go_on(plan).repeats(first)

    plain = go_on(TestPlan { ..resumable, top: 2 })
    expect plain.asked.is_empty() and plain.last.results.map(result => result.score) == [99.0, 98.0]

    deeper = go_on(TestPlan { ..resumable, top: 2, site_boosts: `{"site4":4}` })
    expect deeper.asked == ["p4", "p5", "p6"] and deeper.settles([4, 1])
  })
}

// ## Website names

test "case makes no difference to a website's name, outside ASCII too" {
  script("a", [page([hit(1, "BÜCHER.example", 9), hit(2, "bücher.example", 8)])])
  with_plan(TestPlan { per_site: 1, site_boosts: `{"bücher.example":1}` }, () => {
    expect hits_in(reports_in(run_command("plan queries").stdout)[0])
      == [hit(1, "bücher.example", 10)]
  })
}

test "boosts may not name a website in two cases, but nothing else is unified" {
  (boosts, is_refused) = each(
    (`{"bücher.example": 1, "BÜCHER.example.": 2}`, true),
    (`{"пример.рф": 1, "ПРИМЕР.РФ": 1}`, true),
    (
      `{"straße.example": 1, "strasse.example": 2, "bücher.example": 3, "xn--bcher-kva.example": 4}`,
      false,
    ),
  )
  with_plan(TestPlan { shards: ["a"], site_boosts: boosts }, () => {
    if is_refused {
      expect refusal_of("plan").contains("site_boosts")
    } else {
      expect run_command("plan") == CommandResult {}
    }
  })
}

// An earlier version wrote this, when it only put ASCII in lower case.
const file_with_capitals: [u8] = embed "samples/capitals.progress"

test "names in an older file's pages are compared, boosted and written in lower case" {
  (books, news) = ("bücher.example", "news.example")
  shared_out: List<Hit> = [hit(1, books, 9), hit(3, news, 7)]
  moved_down: List<Hit> = [hit(3, news, 7), hit(1, books, -1), hit(2, books, -2)]
  plain = TestPlan { shards: ["a"], index_version: "v1" }
  (plan, expected) = each(
    (TestPlan { ..plain, per_site: 1 }, shared_out),
    (TestPlan { ..plain, site_boosts: `{"BÜCHER.example":-10}` }, moved_down),
  )
  with_plan(plan, () => {
    write_file("kept", file_with_capitals)
    run = run_again()
    expect run.result.exit_code == 0 and run.asked.is_empty() and hits_in(run.last) == expected
    expect run.last.settled and run.last.certain == expected.size
  })
}

test "a page with a result on \".\" is refused" {
  script("a", [page([hit(1, ".", 9)])])
  with_plan(TestPlan {}, () => {
    run = run_command("plan queries")
    expect run.exit_code == 1 and reports_in(run.stdout)[0].results.is_empty()
    expect run.stderr.starts_with(`topshards: query "cats": dropped shard "a": bad page`)
  })
}

// Each has its simple lower case, from Unicode's tables. Several differ under full lower case, case
// folding or normalization, and some change in length.
table Letter      | written: Str | lower: Str {
  dot             | "."          | "."
  ascii           | "A"          | "a"
  umlaut          | "Ü"          | "ü"
  combining       | "U\u{308}"   | "u\u{308}"
  dotted_i        | "İ"          | "i"
  sigma           | "Σ"          | "σ"
  final_sigma     | "ς"          | "ς"
  sharp_s         | "ß"          | "ß"
  capital_sharp_s | "ẞ"          | "ß"
  long_s          | "ſ"          | "ſ"
  kelvin          | "\u{212a}"   | "k"
  stroked_a       | "\u{23a}"    | "\u{2c65}"
  deseret         | "\u{10400}"  | "\u{10428}"
}

// The progress file of an earlier version, whose only page has document 1 on `site`.
fn older_file(site: Str) -> Text {
  header = progress_format.Header { index_version: "v1", page_size: 1 }
  start = first_line + progress_format.header_line(first_line.size, header)
  hits: List<Hit> = [hit(1, site.trim_suffix(".").lower_ascii(), scores.to_key(9.0))]
  reply = Reply { page: Page { hits, rest: :exhausted }, next: none, body_bytes: 100 }
  start + progress_format.page_line(start.size, Label { query: "q", shard: "a" }, reply)
}

test "any name is the same website in a result, a boost and a kept page, and is never empty" (
  drawn: [Letter?; 3],
) {
  letters = drawn.filter_map(letter => letter)
  ending = each("", ".")
  name = letters.map(letter => letter.written).join("") + ending
  lower = letters.map(letter => letter.lower).join("") + ending
  site = lower.trim_suffix(".")
  script("a", [page([hit(1, name, 9)])])
  with_plan(resumable, () => {
    if site.is_empty() {
      run = run_again()
      expect run.last.results.is_empty() and run.result.stderr.contains("bad page")
      return
    }

    plan = TestPlan { ..resumable, site_boosts: "\{{json.quote(name)}:1\}" }
    first = go_on(plan)
    expect first.settles([1]) and hits_in(first.last) == [hit(1, site, 10)]
    expect go_on(plan).repeats(first)

    write_file("kept", older_file(name))
    expect go_on(plan).repeats(first)
  })
}
