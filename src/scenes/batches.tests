// Several searches in one run.
import server/scenarios { FakeResponse, Peers, run_command, set_peer, start_command, wait }
import ./fake_shards {
  FakeShards, answer_instead, hold, numbered_page, page, refusal, scored, script, times_asked,
  unanswered,
}
import ./plans { TestPlan, with_plan }
import ./runs {
  docs, dropped_line, go_on, progress_command, reports_in, resumable, top_four, with_numbered_shard,
}

with scenarios
with Peers = FakeShards {}

test "searches run a few at a time, and each has its own clock" {
  hold("slow", scored([90]))
  with_plan(TestPlan { concurrent_searches: 2, deadlines_ms: [3000] }, () => {
    set_peer("slow", :slow(2s))
    process = start_command("plan")
    process.type_text("1\n2\n3\n4\n5\n")
    process.close_input()
    wait(500ms)
    for line_count in [2, 4, 5] {
      wait(2s)
      expect process.stdout().lines().size == line_count
    }

    expect process.exit_code() == 0
  })
}

test "searches that run together keep their own results, in any order of tasks" {
  hold("a", scored([90, 70, 50, 30]))
  hold("b", scored([80, 70, 60, 20]))
  with_plan(TestPlan { top: 3, page_size: 1, deadlines_ms: [600000] }, () => {
    run = simulate(only: [], () => run_command("plan", input: "1\n2\n3\n"))
    reports = reports_in(run.stdout).sorted_by(report => report.query[..])
    expect run.exit_code == 0
    expect reports.map(report => docs(report))
      == [[901, 801, 701], [902, 802, 702], [903, 803, 703]]
  })
}

test "one unsettled search makes the exit code 1, and a repeated query is run again" {
  script("only", [page(scored([90])), refusal(404), page(scored([80]))])
  with_plan(TestPlan { concurrent_searches: 1 }, () => {
    run = run_command("plan", input: "cats\ndogs\ncats\n")
    expect run.exit_code == 1
    expect run.stderr
      == dropped_line("only", "status 404", "dogs") + "topshards: 1 of 3 rankings aren't settled\n"
    expect reports_in(run.stdout).map(report => (report.query, docs(report), report.settled))
      == [("cats", [900], true), ("dogs", [], false), ("cats", [800], true)]
  })
}

// ## With a progress file

test "a repeated query waits for its earlier search, and goes on from there with a new clock" {
  with_numbered_shard(() => {
    answer_instead("a", "p3", [unanswered()])
    answer_instead("a", "p4", [FakeResponse { ..numbered_page(4), delay_ms: 1500 }])
    run = go_on(top_four, "q\nq\nq\n")
    expect run.asked == ["p1", "p2", "p3", "p3", "p4", "p5"]
    expect reports_in(run.result.stdout).map(report => report.certain) == [1, 4, 4]
    expect run.result.stderr == "topshards: 1 of 3 rankings aren't settled\n"
  })
}

test "a repeat that's waiting holds up no other query, and without the option none waits" {
  hold("slow", scored([90]))
  with_plan(TestPlan { ..resumable, concurrent_searches: 2 }, () => {
    set_peer("slow", :slow(1s))
    (command, queries) = each((progress_command, "1\n1\n1\n2\n"), ("plan", "1\n1\n"))
    process = start_command(command, piped_input: queries)
    expect process.wait_for_exit(1100ms) == 0 and times_asked("slow") == 2
    expect process.stdout().lines().size == queries.lines().size
  })
}

test "searches that share the file each keep their own pages, in any order of tasks" {
  hold("a", scored([90, 70]))
  hold("b", scored([80, 60]))
  with_plan(TestPlan { ..resumable, deadlines_ms: [600000] }, () => {
    queries = "1\n2\n1\n3\n2\n"
    first = simulate(only: [], () => run_command(progress_command, input: queries))
    second = run_command(progress_command, input: queries)
    expect first.exit_code == 0 and second.stdout.lines().sorted() == first.stdout.lines().sorted()
    expect Peers.asked.size == 12
    for report in reports_in(second.stdout) {
      shift = report.query.to_int() else panic("bad query")
      expect docs(report) == [900, 800, 700, 600].map(doc => doc + shift)
    }
  })
}
