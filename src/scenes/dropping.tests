// Shards that are dropped from a search. breaks.tests has those that break their order.
import server/scenarios { FakeResponse, Peers, run_command, start_command, wait }
import /src/ranking { hit }
import /src/report { OpenShard }
import ./fake_shards {
  FakeShards, cursors_sent, hold, numbered_page, padded, page, refusal, scored, script, times_asked,
}
import ./plans { TestPlan, with_plan }
import ./runs { docs, dropped_line, one_unsettled, out_of_order, reports_in }

with scenarios
with Peers = FakeShards {}

table LastStraw | response: FakeResponse                  | certain: Int {
  refused       | FakeResponse { status: 404 }            | 1
  unreadable    | FakeResponse { body: `{"results":[]}` } | 1
  not_json      | FakeResponse { body: "<html>\n<p>" }    | 1
  stuck         | page(scored([60]), "c")                 | 1
  out_of_order  | page(scored([75]))                      | 0
}

test "dropping the last open shard ends the search at once, and leaves it unsettled" {
  straw = each(LastStraw.all)
  script("good", [page(scored([90, 50]))])
  script("bad", [page(scored([70]), "c"), FakeResponse { ..straw.response, delay_ms: 1000 }])
  with_plan(TestPlan { deadlines_ms: [60000, 90000] }, () => {
    process = start_command("plan queries")
    expect process.wait_for_exit(2s) == 1
    reports = reports_in(process.stdout())
    expect reports.size == 2
    for report in reports {
      expect docs(report) == [900, 700, 500] and report.certain == straw.certain
      expect not report.settled
        and report.waiting_on is [OpenShard { shard: "bad", error: some(_) }]
    }
  })
}

test "a shard whose cursors go round in a circle is dropped" {
  script("lost", [page(scored([90]), ""), page([], "b"), page([], "")])
  with_plan(TestPlan { deadlines_ms: [60000] }, () => {
    expect reports_in(run_command("plan queries").stdout)[0].waiting_on
      == [OpenShard { shard: "lost", error: "bad page: its cursor doesn't advance" }]
    expect cursors_sent("lost") == [none, "", "b"]
  })
}

// ## The read limit

test "the page that reaches the read limit is merged, and its shard is asked for nothing more" {
  (limit, pages) = each((1, 1), (300, 3), (301, 4))
  script("a", List.filled_by(9, i => numbered_page(i + 1)))
  with_plan(TestPlan { read_limit_bytes: limit, deadlines_ms: [5000] }, () => {
    process = start_command("plan", piped_input: "q\n")
    expect process.wait_for_exit(100ms) == 1 and times_asked("a") == pages
    [report] = reports_in(process.stdout()) else panic("expected one report")
    expect docs(report) == List.filled_by(pages, i => i + 1)
    expect report.certain == pages - 1 and not report.settled
    expect report.waiting_on == [OpenShard { shard: "a", error: "read limit reached" }]
    expect process.stderr() == dropped_line("a", "read limit reached", "q") + one_unsettled
  })
}

test "a shard whose last page reaches the read limit ends as usual" {
  script("a", [numbered_page(1), numbered_page(2), numbered_page(3, is_last: true)])
  with_plan(TestPlan { read_limit_bytes: 300, deadlines_ms: [5000] }, () => {
    run = run_command("plan", input: "q\n")
    [report] = reports_in(run.stdout) else panic("expected one report")
    expect report.settled and report.certain == 3 and run.stderr == "" and run.exit_code == 0
  })
}

test "neither a failed request nor another search counts toward the read limit" {
  responses = [
    numbered_page(1),
    padded(refusal(503), 500),
    numbered_page(2),
    numbered_page(3, is_last: true),
  ]
  script("a", responses[..] + responses)
  plan = TestPlan { read_limit_bytes: 201, concurrent_searches: 1, deadlines_ms: [5000] }
  with_plan(plan, () => {
    expect run_command("plan", input: "cats\ndogs\n").exit_code == 0 and times_asked("a") == 8
  })
}

test "a page that's both bad and past the read limit drops its shard once, as a bad page" {
  script("bad", [page(scored([50, 60]), "c")])
  with_plan(TestPlan { read_limit_bytes: 1, deadlines_ms: [5000] }, () => {
    expect run_command("plan queries").stderr == dropped_line("bad", out_of_order) + one_unsettled
  })
}

// ## Warnings

test "a dropped shard gets a line on standard error, even if the ranking settles" {
  script("a", [page([hit(1, "a", 5)], "c"), FakeResponse { body: "<html>" }])
  script("b", [page([hit(4, "b", 7)], delay: 1s)])
  with_plan(TestPlan { top: 1, deadlines_ms: [5000] }, () => {
    process = start_command("plan", piped_input: "q\n")
    wait(500ms)
    expect process.stderr().starts_with(`topshards: query "q": dropped shard "a": bad page`)

    expect process.wait_for_exit(1s) == 0 and process.stderr().lines().size == 1
    [report] = reports_in(process.stdout()) else panic("expected one report")
    expect report.settled and docs(report) == [4]
  })
}

test "each kind of drop is told once, with the reason that the reports show" {
  straw = each(LastStraw.all)
  script("bad", [refusal(503), page(scored([70]), "c"), straw.response])
  with_plan(TestPlan { deadlines_ms: [60000, 90000] }, () => {
    run = run_command("plan queries")
    reason = reports_in(run.stdout)[1].waiting_on[0].error else panic("expected an error")
    expect run.stderr == dropped_line("bad", reason) + one_unsettled
  })
}

test "searches that run together each tell of every shard that they drop, in any order of tasks" {
  hold("deep", scored([90, 80, 70]))
  hold("muddled", scored([50, 60]))
  with_plan(TestPlan { page_size: 2, read_limit_bytes: 1, deadlines_ms: [600000] }, () => {
    run = simulate(only: [], () => run_command("plan", input: "1\n2\n1\n"))
    var messages = "topshards: 3 of 3 rankings aren't settled\n"
    for query in ["1", "2", "1"] {
      messages += dropped_line("deep", "read limit reached", query)
      messages += dropped_line("muddled", out_of_order, query)
    }

    expect run.stderr.lines().sorted() == messages.lines().sorted()
  })
}

test "a drop is told even if standard output is lost" {
  script("bad", [refusal(404)])
  with_plan(TestPlan {}, () => {
    process = start_command("plan queries")
    process.close_output()
    expect process.wait_for_exit(1m) == 3
    expect process.stderr().starts_with(dropped_line("bad", "status 404"))
  })
}
