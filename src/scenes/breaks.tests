// Shards that break their order or their bound.
import server/scenarios {
  FakeResponse, Peers, run_command, set_peer, start_command, wait, write_file,
}
import /src/ranking { hit }
import /src/report { OpenShard }
import ./fake_shards {
  FakeShards, add_to_script, answer_instead, cursors_sent, hold, numbered_page, page, page_ending,
  refusal, scored, script, script_left, times_asked, unanswered,
}
import ./plans { TestPlan, with_plan }
import ./runs {
  disk_is_full, docs, dropped_line, go_on, one_unsettled, out_of_order, progress_command,
  reports_in, resumable, run_again, set_free_bytes, stop_at_third_page, top_four,
  with_numbered_shard,
}

with scenarios
with Peers = FakeShards {}

test "a shard whose scores rise is reported, and asked for nothing more" {
  hold("good", scored([90]))
  hold("muddled", scored([50, 95, 40]))
  with_plan(TestPlan { page_size: 1, deadlines_ms: [5000] }, () => {
    report = reports_in(run_command("plan queries").stdout)[0]
    expect report.certain == 0 and times_asked("muddled") == 2
    expect report.waiting_on == [OpenShard { shard: "muddled", error: out_of_order }]
  })
}

test "a shard that breaks its bound is dropped, and later lines mark nothing certain" {
  script("good", [page(scored([90, 50]))])
  script("liar", [page(scored([80]), "c", bound: 20), page(scored([60]), delay: 2s)])
  with_plan(TestPlan { deadlines_ms: [1000, 60000] }, () => {
    [early, late] = reports_in(run_command("plan queries").stdout) else panic("expected two")
    expect early.certain == 3 and late.certain == 0 and docs(late) == [900, 800, 500]
    expect late.waiting_on == [OpenShard { shard: "liar", error: out_of_order }]
  })
}

test "a page that breaks its shard's bound is noticed, even if it has no cursor to follow" {
  stuck = page(scored([99]), "c")
  without_next = page_ending(scored([99]), "")
  script("liar", [page(scored([50]), "c"), each(stuck, without_next)])
  script("good", [page(scored([90, 80]), delay: 1s)])
  with_plan(TestPlan { top: 2, deadlines_ms: [60000] }, () => {
    run = run_command("plan queries")
    report = reports_in(run.stdout)[0]
    expect run.exit_code == 1 and report.certain == 0
    expect report.waiting_on == [OpenShard { shard: "liar", error: out_of_order }]
  })
}

// ## With a progress file

test "a bound that a kept page gave still counts" {
  with_numbered_shard(() => {
    answer_instead("a", "p1", [page([hit(1, "a", 99)], "p2", bound: 50)])
    expect go_on(TestPlan { ..resumable, top: 1 }).settles([1])
    expect go_on(TestPlan { ..resumable, top: 2 }).last.waiting_on
      == [OpenShard { shard: "a", error: out_of_order }]
  })
}

test "a shard that breaks its order or a kept bound loses its pages, and starts again next time" {
  risen = `{"results":[{"doc":3,"site":"site3","score":98.5}]`
  with_numbered_shard(() => {
    stop_at_third_page()
    ending = each(`,"next":"p4"}`, `,"next":"p2"}`, "}")
    answer_instead("a", "p3", [FakeResponse { body: risen + ending }])
    second = go_on(top_four)
    expect second.asked == ["p3"] and second.last.certain == 0 and docs(second.last) == [1, 2]
    expect second.result.stderr == dropped_line("a", out_of_order, "q") + one_unsettled

    answer_instead("a", "p6", [numbered_page(6, is_last: true)])
    third = go_on(top_four)
    expect third.asked == ["p1", "p2", "p3", "p4", "p5", "p6"] and third.settles([1, 2, 3, 4])
    expect go_on(top_four).repeats(third)
  })
}

test "a break leaves the pages of other shards and other queries" {
  script("a", [page(scored([90]), "c"), page(scored([70])), page(scored([50]), "c")])
  add_to_script("a", [page(scored([60])), page(scored([50]))])
  hold("b", scored([80]))
  with_plan(TestPlan { ..resumable, concurrent_searches: 1 }, () => {
    expect run_command(progress_command, input: "1\n2\n").exit_code == 1
    run = run_command(progress_command, input: "1\n2\n")
    expect reports_in(run.stdout).map(report => docs(report)) == [[900, 801, 700], [802, 500]]
    expect cursors_sent("a") == [none, "c", none, "c", none] and times_asked("b") == 2
  })
}

fn rising_pages() -> List<FakeResponse> { [page([hit(1, "a", 5)], "p2"), page([hit(2, "a", 9)])] }

fn falling_pages() -> List<FakeResponse> {
  [page([hit(1, "a", 5)], "p2"), page([hit(2, "a", 4)], "p3"), page([hit(4, "a", 3)])]
}

// Shard "b" answers just once, and late, with a result that beats the first page of "a".
fn with_late_rival(scene: fn()) {
  script("a", rising_pages())
  script("b", [page([hit(3, "b", 7)], delay: 300ms)])
  with_plan(TestPlan { ..resumable, top: 1 }, scene)
}

test "running again doesn't hide a shard that broke its order" {
  with_late_rival(() => {
    first = run_again()
    expect first.result.exit_code == 1 and docs(first.last) == [3] and first.last.certain == 0
    expect first.result.stderr == dropped_line("a", out_of_order, "q") + one_unsettled
    for _ in 0..2 {
      script("a", rising_pages())
      later = run_again()
      expect later.asked == ["p1", "p2"] and later.result == first.result
    }
  })
}

test "nor does repeating the query in one run" {
  with_late_rival(() => {
    add_to_script("a", rising_pages())
    expect reports_in(run_again("q\nq\n").result.stdout).map(report => report.certain) == [0, 0]
  })
}

test "a shard that broke its order is read to its end, and then the ranking settles" {
  with_late_rival(() => {
    _ = run_again()
    script("a", falling_pages())
    second = run_again()
    expect second.asked == ["p1", "p2", "p3"] and second.settles([3]) and second.last.certain == 1
    expect run_again().repeats(second)
  })
}

test "until then nothing is certain, though its new pages are kept" {
  with_late_rival(() => {
    _ = run_again()
    pages = falling_pages()
    script("a", [pages[0], pages[1], refusal(403), pages[2]])
    second = run_again()
    expect second.last.certain == 0 and second.result.exit_code == 1

    third = run_again()
    expect third.asked == ["p3"] and third.settles([3])
  })
}

test "a break is remembered after a kill, and after an expired cursor" {
  with_late_rival(() => {
    first = start_command(progress_command, piped_input: "q\n")
    wait(100ms)
    first.signal(:kill)
    expect first.stderr() == dropped_line("a", out_of_order, "q") and first.stdout() == ""

    pages = falling_pages()
    script("b", [page([hit(3, "b", 7)])])
    scripts: List<List<FakeResponse>> = [
      [pages[0], refusal(403)],
      [refusal(410), pages[0], pages[1], refusal(403)],
      [unanswered()],
    ]

    for responses in scripts {
      script("a", responses)
      run = run_again()
      expect script_left("a").is_empty() and docs(run.last) == [3] and run.last.certain == 0
    }
  })
}

test "a break counts for just its own query and shard" {
  script("a", rising_pages() + rising_pages() + [page([hit(1, "a", 5)], "p2"), unanswered()])
  hold("b", scored([7, 6, 5]))
  with_plan(TestPlan { ..resumable, top: 1, concurrent_searches: 1 }, () => {
    set_peer("b", :slow(100ms))
    reports = reports_in(run_again("q\nq\nr\n").result.stdout)
    expect reports.map(report => report.settled) == [false, false, true]

    // Each query takes two of its three pages.
    expect times_asked("b") == 4
  })
}

// ## On a full disk

test "a break is recorded if there's room for it, even after a page couldn't be" {
  with_numbered_shard(() => {
    stop_at_third_page()
    answer_instead("a", "p4", [page([hit(4, "risen", 99)])])
    set_free_bytes(100)
    second = go_on(top_four).result
    risen = dropped_line("a", out_of_order, "q")
    expect second.exit_code == 3 and second.stderr == disk_is_full + risen + one_unsettled

    set_free_bytes(100_000)
    answer_instead("a", "p6", [numbered_page(6, is_last: true)])
    expect go_on(top_four).asked == ["p1", "p2", "p3", "p4", "p5", "p6"]
  })
}

test "a break is recorded even in a file whose first lines couldn't be written at first" {
  script("a", [page(scored([1, 2]), delay: 1s)] + falling_pages())
  with_plan(TestPlan { ..resumable, top: 1 }, () => {
    write_file("kept", "")
    set_free_bytes(5)
    process = start_command(progress_command, piped_input: "q\n")
    wait(500ms)
    set_free_bytes(100_000)
    expect process.wait_for_exit(1s) == 3

    next = run_again()
    expect next.asked == ["p1", "p2", "p3"] and next.settles([1])
  })
}

test "a break that can't be recorded still holds for the rest of its run" {
  with_late_rival(() => {
    _ = run_command(progress_command)
    set_free_bytes(0)
    add_to_script("a", rising_pages())
    add_to_script("b", [page([hit(3, "b", 7)])])
    run = run_again("q\nq\n")
    expect run.result.exit_code == 3 and run.last.certain == 0
  })
}
