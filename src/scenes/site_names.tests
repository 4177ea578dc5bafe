// Which spellings are the same website.
import json
import server/scenarios { CommandResult, Peers, run_command, write_file }
import /src/merge { Page }
import /src/progress_format { Label, first_line }
import /src/ranking { Hit, hit }
import /src/scores
import /src/shards { Reply }
import ./fake_shards { FakeShards, page, script }
import ./plans { TestPlan, with_plan }
import ./runs { go_on, hits_in, refusal_of, reports_in, resumable, run_again }

with scenarios
with Peers = FakeShards {}

test "a website's spellings share one limit, and a subdomain has its own" {
  sites = ["A.example", "a.example.", "www.a.example"]
  script("only", [page(List.filled_by(3, i => hit(i, sites[i], 9 - i)))])
  with_plan(TestPlan { per_site: 1 }, () => {
    expect hits_in(reports_in(run_command("plan queries").stdout)[0])
      == [hit(0, "a.example", 9), hit(2, "www.a.example", 7)]
  })
}

test "case makes no difference to a website's name, outside ASCII too" {
  script("a", [page([hit(1, "BÜCHER.example", 9), hit(2, "bücher.example", 8)])])
  with_plan(TestPlan { per_site: 1, site_boosts: `{"bücher.example":1}` }, () => {
    expect hits_in(reports_in(run_command("plan queries").stdout)[0])
      == [hit(1, "bücher.example", 10)]
  })
}

test "boosts may not name a website in two cases, but nothing else is unified" {
  (boosts, is_refused) = each(
    (`{"bücher.example": 1, "BÜCHER.example.": 2}`, true),
    (`{"пример.рф": 1, "ПРИМЕР.РФ": 1}`, true),
    (
      `{"straße.example": 1, "strasse.example": 2, "bücher.example": 3, "xn--bcher-kva.example": 4}`,
      false,
    ),
  )
  with_plan(TestPlan { shards: ["a"], site_boosts: boosts }, () => {
    if is_refused {
      expect refusal_of("plan").contains("site_boosts")
    } else {
      expect run_command("plan") == CommandResult {}
    }
  })
}

test "a page with a result on \".\" is refused" {
  script("a", [page([hit(1, ".", 9)])])
  with_plan(TestPlan {}, () => {
    run = run_command("plan queries")
    expect run.exit_code == 1 and reports_in(run.stdout)[0].results.is_empty()
    expect run.stderr.starts_with(`topshards: query "cats": dropped shard "a": bad page`)
  })
}

// Each has its simple lower case, from Unicode's tables. Several differ under full lower case, case
// folding or normalization, and some change in length.
table Letter      | written: Str | lower: Str {
  dot             | "."          | "."
  ascii           | "A"          | "a"
  umlaut          | "Ü"          | "ü"
  combining       | "U\u{308}"   | "u\u{308}"
  dotted_i        | "İ"          | "i"
  sigma           | "Σ"          | "σ"
  final_sigma     | "ς"          | "ς"
  sharp_s         | "ß"          | "ß"
  capital_sharp_s | "ẞ"          | "ß"
  long_s          | "ſ"          | "ſ"
  kelvin          | "\u{212a}"   | "k"
  stroked_a       | "\u{23a}"    | "\u{2c65}"
  deseret         | "\u{10400}"  | "\u{10428}"
}

// The progress file of an earlier version, whose only page has document 1 on `site`.
fn older_file(site: Str) -> Text {
  header = progress_format.Header { index_version: "v1", page_size: 1 }
  start = first_line + progress_format.header_line(first_line.size, header)
  hits: List<Hit> = [hit(1, site.trim_suffix(".").lower_ascii(), scores.to_key(9.0))]
  reply = Reply { page: Page { hits, rest: :exhausted }, next: none, body_bytes: 100 }
  label = Label { query: "q", shard: "a" }
  start + progress_format.page_line(start.size, label, reply, is_starting_over: false)
}

test "any name is the same website in a result, a boost and a kept page, and is never empty" (
  drawn: [Letter?; 3],
) {
  letters = drawn.filter_map(letter => letter)
  ending = each("", ".")
  name = letters.map(letter => letter.written).join("") + ending
  lower = letters.map(letter => letter.lower).join("") + ending
  site = lower.trim_suffix(".")
  script("a", [page([hit(1, name, 9)])])
  with_plan(resumable, () => {
    if site.is_empty() {
      run = run_again()
      expect run.last.results.is_empty() and run.result.stderr.contains("bad page")
      return
    }

    plan = TestPlan { ..resumable, site_boosts: "\{{json.quote(name)}:1\}" }
    first = go_on(plan)
    expect first.settles([1]) and hits_in(first.last) == [hit(1, site, 10)]
    expect go_on(plan).repeats(first)

    write_file("kept", older_file(name))
    expect go_on(plan).repeats(first)
  })
}
