// What's listed at each deadline, and how much of it is certain.
import server/scenarios {
  CommandResult, FakeResponse, Peers, run_command, set_peer, start_command, wait,
}
import /src/model { Sample, SampleBoost, Small }
import /src/ranking { Hit, Limits, hit }
import /src/report { OpenShard }
import ./fake_shards {
  FakeShards, cursors_sent, hold, page, page_ending, scored, script, times_asked,
}
import ./plans { TestPlan, boosts_field, with_plan }
import ./runs { docs, dropped_line, hits_in, one_unsettled, reports_in }

with scenarios
with Peers = FakeShards {}

test "each deadline gets the ranking so far, while a slow shard catches up" {
  hold("quick", scored([90, 50, 10]))
  hold("slow", scored([80, 70, 60, 5]))
  with_plan(TestPlan { top: 4, page_size: 2, deadlines_ms: [1000, 3000, 60000, 90000] }, () => {
    set_peer("slow", :slow(2s))
    process = start_command("plan queries")
    for line_count in [0, 1, 1, 2] {
      wait(800ms)
      expect process.stdout().lines().size == line_count
    }

    // It's settled after 4 s, so it doesn't wait for the last two deadlines.
    expect process.wait_for_exit(2s) == 0
    reports = reports_in(process.stdout())
    expect reports.map(report => report.deadline_ms) == [1000, 3000, 60000, 90000]
    expect reports.map(report => report.certain) == [0, 2, 4, 4]
    expect docs(reports[0]) == [900, 500, 100] and docs(reports[1]) == [900, 800, 700, 500]
    expect docs(reports[3]) == [900, 800, 700, 600]
    expect reports[1].waiting_on == [OpenShard { shard: "slow", error: none }]
  })
}

test "a shard that never answers, or refuses, leaves the ranking uncertain" {
  hold("good", scored([90]))
  hold("hung", [])
  hold("lost", [])
  with_plan(TestPlan { deadlines_ms: [20000] }, () => {
    set_peer("hung", :stall)
    set_peer("lost", :status(404))
    expect run_command("plan queries") == CommandResult {
      exit_code: 1,
      stdout: `{"query":"cats","deadline_ms":20000,"settled":false,"certain":0,"results":[`
        + `{"rank":1,"doc":900,"site":"site90","score":90,"certain":false}],`
        + `"waiting_on":[{"shard":"hung"},{"shard":"lost","error":"status 404"}]}`
        + "\n",
      stderr: dropped_line("lost", "status 404") + one_unsettled,
    }
  })
}

test "an empty page with a cursor isn't the shard's end" {
  script("quick", [page(scored([50]))])
  script("sparse", [page([], "c"), page(scored([90]), delay: 2s)])
  with_plan(TestPlan { deadlines_ms: [1000, 60000] }, () => {
    [early, late] = reports_in(run_command("plan queries").stdout) else panic("expected two")
    expect early.certain == 0 and early.waiting_on == [OpenShard { shard: "sparse", error: none }]
    expect docs(late) == [900, 500] and late.settled and cursors_sent("sparse") == [none, "c"]
  })
}

test "a shard's bound settles the list a page sooner than its scores would" {
  script("high", [page(scored([90, 80]), "c", bound: 79)])
  script("low", [page([], "c", bound: 79)])
  with_plan(TestPlan { top: 2, deadlines_ms: [60000] }, () => {
    run = run_command("plan queries")
    expect run.exit_code == 0 and reports_in(run.stdout)[0].certain == 2
  })
}

test "a bound that ties with a position leaves it open, for a lower document number" {
  script("tied", [
    page([hit(1, "a", 9), hit(7, "b", 5)], "c", bound: 5),
    page([hit(3, "c", 5)], "d", bound: 4, delay: 2s),
  ])
  with_plan(TestPlan { top: 2, deadlines_ms: [1000, 60000] }, () => {
    [early, late] = reports_in(run_command("plan queries").stdout) else panic("expected two")
    expect docs(early) == [1, 7] and early.certain == 1
    expect docs(late) == [1, 3] and late.settled
  })
}

test "scores and document numbers keep all of their bits" {
  body = `{"results":[{"doc":9223372036854775807,"site":"a","score":0.30000000000000004},`
    + `{"doc":-9007199254740993,"site":"b","score":0.3}],"next":null}`
  script("only", [FakeResponse { body }])
  with_plan(TestPlan {}, () => {
    expect run_command("plan queries").stdout.contains(
      `[{"rank":1,"doc":9223372036854775807,"site":"a","score":0.30000000000000004,"certain":true},`
        + `{"rank":2,"doc":-9007199254740993,"site":"b","score":0.3,"certain":true}]`
    )
  })
}

// Gives the fake shards these results, and returns all of them.
fn fill_shards(contents: [List<Sample>]) -> List<Hit> {
  for i, samples in contents {
    hold("shard{i}", model.hits_of(samples).sorted_by(hit => -hit.score))
  }

  contents.flat_map(samples => model.hits_of(samples))
}

test "matches the model" (contents: [List<Sample>; 3], top: Small, per_site: Small, size: Small) {
  expected = model.full_ranking(fill_shards(contents), Limits { top, per_site })
  with_plan(TestPlan { top, per_site, page_size: size, deadlines_ms: [60000] }, () => {
    run = run_command("plan queries")
    expect run.exit_code == 0 and hits_in(reports_in(run.stdout)[0]) == expected
  })
}

table Ending | field: Str {
  cursor_a   | `,"next":"a"`
  cursor_b   | `,"next":"b"`
  last       | `,"next":null`
  missing    | ""
}

// Its scores, its bound and its cursor pay no heed to the pages before it.
data WildPage { samples: model.PageSamples, bound: model.Few?, ending: Ending }

test "whatever a shard sends, no result that arrived could displace a certain position" (
  pages: [WildPage; 3],
  honest: List<Sample>,
  top: Small,
  drawn_boosts: [SampleBoost; 3]?,
) {
  boosts = drawn_boosts.map(drawn => model.boosts_of(drawn)) else Map()
  wild_hits = pages.map(wild => model.hits_of(wild.samples))
  responses =
    List.filled_by(3, i => page_ending(wild_hits[i], pages[i].ending.field, pages[i].bound))
  script("wild", responses)

  // This one answers last, so every page that the other is asked for arrives.
  honest_hits = model.hits_of(honest).sorted_by(hit => -hit.score)
  script("honest", [page(honest_hits, delay: 1s)])
  with_plan(TestPlan { top, deadlines_ms: [60000], site_boosts: boosts_field(boosts) }, () => {
    report = reports_in(run_command("plan queries").stdout)[0]
    arrived = honest_hits + wild_hits[..times_asked("wild")].flat_map(hits => copy hits)
    expected = model.full_ranking(model.boosted(arrived, boosts), Limits { top, per_site: 2 })
    expect hits_in(report)[..report.certain] == expected.first_items(report.certain)
    if report.settled { expect hits_in(report) == expected }
  })
}

test "whatever fails, each deadline has a line, and its certain positions are right" {
  hold("a", scored([90, 70, 50, 30, 10]))
  hold("b", scored([80, 70, 60, 20]))
  expected = scored([90, 80, 70, 60, 50])
  with_plan(TestPlan { top: 5, page_size: 1, deadlines_ms: [20, 100, 1000, 120000] }, () => {
    for shard in ["a", "b"] { set_peer(shard, :flaky(30)) }
    run = simulate(only: [], () => run_command("plan queries"))
    reports = reports_in(run.stdout)
    expect reports.size == 4 and run.exit_code == if reports[3].settled { 0 } else { 1 }
    for report in reports {
      expect hits_in(report)[..report.certain] == expected[..report.certain]
      expect report.settled == (report.certain == 5)
    }
  })
}
