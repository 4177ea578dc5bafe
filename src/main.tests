// These tests run the real main against fake shards, on a simulated network and clock.
import json
import sim
import server/scenarios {
  CommandResult, FakeResponse, Peers, checkpoint, main_host, run_command, set_peer, start_command,
  wait, write_file,
}
import ./merge { Page }
import ./progress_format { Label, first_line }
import ./ranking { Hit, hit }
import ./report { OpenShard }
import ./scores
import ./shards { Reply }
import ./scenes/fake_shards {
  FakeShards, add_to_script, answer_instead, cursors_sent, hold, numbered_hits, numbered_page, page,
  page_ending, refusal, scored, script, script_left, times_asked, unanswered,
}
import ./scenes/plans { TestPlan, set_plan, with_plan }
import ./scenes/runs {
  docs, dropped_line, go_on, hits_in, kept_bytes, one_unsettled, out_of_order, progress_command,
  refusal_of, reports_in, resumable, run_again, stop_at_third_page, top_four, with_numbered_shard,
}

with scenarios
with Peers = FakeShards {}

// ## Running the tool

// Runs a scene that has this text in the file "plan", and one query in the file "queries".
pub fn with_plan_file(plan_text: Str, scene: fn()) {
  scenarios.run(main, autostart: false, files: [("plan", plan_text), ("queries", "cats\n")], scene)
}

// ## Tests

test "a shard whose scores rise is reported, and asked for nothing more" {
  hold("good", scored([90]))
  hold("muddled", scored([50, 95, 40]))
  with_plan(TestPlan { page_size: 1, deadlines_ms: [5000] }, () => {
    report = reports_in(run_command("plan queries").stdout)[0]
    expect report.certain == 0 and times_asked("muddled") == 2
    expect report.waiting_on == [OpenShard { shard: "muddled", error: out_of_order }]
  })
}

test "a shard that breaks its bound is dropped, and later lines mark nothing certain" {
  script("good", [page(scored([90, 50]))])
  script("liar", [page(scored([80]), "c", bound: 20), page(scored([60]), delay: 2s)])
  with_plan(TestPlan { deadlines_ms: [1000, 60000] }, () => {
    [early, late] = reports_in(run_command("plan queries").stdout) else panic("expected two")
    expect early.certain == 3 and late.certain == 0 and docs(late) == [900, 800, 500]
    expect late.waiting_on == [OpenShard { shard: "liar", error: out_of_order }]
  })
}

test "a page that breaks its shard's bound is noticed, even if it has no cursor to follow" {
  stuck = page(scored([99]), "c")
  without_next = page_ending(scored([99]), "")
  script("liar", [page(scored([50]), "c"), each(stuck, without_next)])
  script("good", [page(scored([90, 80]), delay: 1s)])
  with_plan(TestPlan { top: 2, deadlines_ms: [60000] }, () => {
    run = run_command("plan queries")
    report = reports_in(run.stdout)[0]
    expect run.exit_code == 1 and report.certain == 0
    expect report.waiting_on == [OpenShard { shard: "liar", error: out_of_order }]
  })
}

test "by default, it lists 10 with 2 from a website, asks for 20, and runs 4 searches at once" {
  hold("only", List.filled_by(30, i => hit(i, "site{i / 3}", 100 - i)))
  with_plan(TestPlan { deadlines_ms: [60000] }, () => {
    set_peer("only", :slow(2s))
    since = checkpoint()
    process = start_command("plan", piped_input: "q\n".repeat(5))
    wait(1s)
    calls = since.outgoing_calls("GET /search")
    expect calls.size == 4 and calls.all(call => call.contains("?q=q&limit=20 "))

    expect process.wait_for_exit(1m) == 0
    expect docs(reports_in(process.stdout())[0]) == [0, 1, 3, 4, 6, 7, 9, 10, 12, 13]
  })
}

test "a website's spellings share one limit, and a subdomain has its own" {
  sites = ["A.example", "a.example.", "www.a.example"]
  script("only", [page(List.filled_by(3, i => hit(i, sites[i], 9 - i)))])
  with_plan(TestPlan { per_site: 1 }, () => {
    expect hits_in(reports_in(run_command("plan queries").stdout)[0])
      == [hit(0, "a.example", 9), hit(2, "www.a.example", 7)]
  })
}

test "blank lines are skipped, and an empty batch writes nothing" {
  hold("only", [])
  with_plan(TestPlan {}, () => {
    run = run_command("plan", input: "\n red panda \r\n \n")
    expect reports_in(run.stdout).map(report => report.query) == ["red panda"]
    expect run_command("plan") == CommandResult {}
  })
}

table BadPlan   | fields: Str                      | message: Str {
  no_shards     | `"shards":[],"deadlines_ms":[1]` | "needs at least one shard"
  no_deadline   | `"shards":[{"name":"a","url":"http://a"}],"deadlines_ms":[]` | "rising order"
  same_deadline | `"shards":[{"name":"a","url":"http://a"}],"deadlines_ms":[5,5]` | "rising order"
  no_room       | `"shards":[{"name":"a","url":"http://a"}],"deadlines_ms":[1],"top":0` | "at least 1"
  misspelled    | `"shards":[{"name":"a","url":"http://a"}],"deadlines_ms":[1],"persite":1` | "persite"
  bad_url       | `"shards":[{"name":"a","url":"ftp://a"}],"deadlines_ms":[1]` | "http or https URL"
  user_in_url   | `"shards":[{"name":"a","url":"http://me@a"}],"deadlines_ms":[1]` | "http or https URL"
  fragment      | `"shards":[{"name":"a","url":"http://a#b"}],"deadlines_ms":[1]` | "http or https URL"
  same_name     | `"shards":[{"name":"a","url":"http://a"},{"name":"a","url":"http://b"}],"deadlines_ms":[1]` | "two shards are named a"
}

test "a bad plan is refused" {
  bad = each(BadPlan.all)
  with_plan_file("\{{bad.fields}\}", () => {
    run = run_command("plan", input: "cats\n")
    expect run.exit_code == 2 and run.stdout == "" and run.stderr.contains(bad.message)
  })
}

test "the read limit and the timeout are whole numbers of 1 or more" {
  field = each("read_limit_bytes", "request_timeout_ms")
  value = each("0", "-1", "1.5", "1e30", `"100MB"`, `"100"`)
  with_plan(TestPlan { shards: ["a"], raw_field: "\"{field}\":{value}" }, () => {
    run = run_command("plan")
    expect run.exit_code == 2 and run.stdout == "" and run.stderr.contains(field)
  })
}

test "a plan may have the smallest read limit, and a timeout that's longer than its deadline" {
  with_plan(TestPlan { shards: ["a"], request_timeout_ms: 5000, read_limit_bytes: 1 }, () => {
    expect run_command("plan") == CommandResult {}
  })
}

test "bad arguments are refused before any shard is asked" {
  hold("only", [])
  arguments = each("", "plan queries extra", "plan --top 3")
  with_plan(TestPlan {}, () => {
    run = run_command(arguments, input: "cats\n")
    expect run.exit_code == 2 and run.stdout == "" and Peers.asked.is_empty()
  })
}

test "queries that can't be read are refused before any shard is asked" {
  hold("only", [])
  with_plan(TestPlan {}, () => {
    write_file("binary", ['a', '\n', 255])
    expect run_command("plan binary").exit_code == 2
    expect run_command("plan missing")
      == CommandResult { exit_code: 2, stderr: "topshards: \"missing\": no such file or folder\n" }
    expect Peers.asked.is_empty()
  })
}

test "a reader that goes away ends the batch" {
  hold("only", [])
  with_plan(TestPlan {}, () => {
    process = start_command("plan queries")
    process.close_output()
    expect process.wait_for_exit(1m) == 3
  })
}

// ## Going on from the last run

test "the option needs an index version, and no plan may have an empty one" {
  with_plan(TestPlan { shards: ["a"] }, () => {
    expect refusal_of(progress_command).contains("index_version")
    for value in [`""`, "1"] {
      set_plan(TestPlan { shards: ["a"], raw_field: "\"index_version\":{value}" })
      expect refusal_of("plan").contains("index_version")
    }
  })
}

test "a run that's refused for its queries makes no progress file" {
  with_numbered_shard(() => {
    expect refusal_of("plan missing --progress kept").contains("missing")
  })
}

test "even an empty batch fixes the index version and the page size, and nothing else" {
  with_numbered_shard(() => {
    if each(false, true) { write_file("kept", "") }
    expect run_command(progress_command) == CommandResult {}
    for (version, size, fields) in [
      ("v2", 1, "index_version"),
      ("v1", 50, "page_size"),
      ("v2", 50, "index_version and page_size"),
    ] {
      set_plan(TestPlan { index_version: version, page_size: size, deadlines_ms: [1] })
      expect refusal_of(progress_command)
        == "topshards: \"kept\": it was made with another {fields}\n"
    }

    set_plan(TestPlan {
      ..resumable,
      shards: ["b"],
      deadlines_ms: [500, 5000],
      top: 100,
      per_site: 1,
    })

    expect run_command(progress_command) == CommandResult {}
  })
}

test "a file that isn't a progress file, or can't be opened, is refused by name" {
  with_numbered_shard(() => {
    write_file("kept", each("red panda\ngiant panda\n", "x", "\n"))
    expect refusal_of(progress_command) == "topshards: \"kept\": it isn't a progress file\n"
    expect refusal_of("plan --progress plan").contains(`"plan"`)
    expect refusal_of("plan --progress /dev/null").contains("/dev/null")
    expect refusal_of("plan --progress nowhere/kept").contains("nowhere/kept")
  })
}

test "a progress file is refused while another run is using it" {
  script("a", [page([], delay: 1s)])
  with_plan(resumable, () => {
    first = start_command(progress_command, piped_input: "q\n")
    wait(500ms)
    expect refusal_of(progress_command) == "topshards: \"kept\": another run is using it\n"
    expect first.wait_for_exit(1s) == 0 and run_command(progress_command) == CommandResult {}
  })
}

test "if a new progress file can't be written, the batch still runs, and exits with 3" {
  script("a", [page(scored([90]))])
  with_plan(resumable, () => {
    write_file("kept", "")
    set_free_bytes(each(0, 5, 30))
    run = run_command(progress_command, input: "q\n")
    expect run.exit_code == 3 and reports_in(run.stdout)[0].settled
    expect run.stderr == disk_is_full

    set_free_bytes(1000)
    expect run_command(progress_command) == CommandResult {}
  })
}

test "a shard that breaks its order or a kept bound loses its pages, and starts again next time" {
  risen = `{"results":[{"doc":3,"site":"site3","score":98.5}]`
  with_numbered_shard(() => {
    stop_at_third_page()
    ending = each(`,"next":"p4"}`, `,"next":"p2"}`, "}")
    answer_instead("a", "p3", [FakeResponse { body: risen + ending }])
    second = go_on(top_four)
    expect second.asked == ["p3"] and second.last.certain == 0 and docs(second.last) == [1, 2]
    expect second.result.stderr == dropped_line("a", out_of_order, "q") + one_unsettled

    answer_instead("a", "p6", [numbered_page(6, is_last: true)])
    third = go_on(top_four)
    expect third.asked == ["p1", "p2", "p3", "p4", "p5", "p6"] and third.settles([1, 2, 3, 4])
    expect go_on(top_four).repeats(third)
  })
}

test "a bound that a kept page gave still counts" {
  with_numbered_shard(() => {
    answer_instead("a", "p1", [page([hit(1, "a", 99)], "p2", bound: 50)])
    expect go_on(TestPlan { ..resumable, top: 1 }).settles([1])
    expect go_on(TestPlan { ..resumable, top: 2 }).last.waiting_on
      == [OpenShard { shard: "a", error: out_of_order }]
  })
}

test "a break leaves the pages of other shards and other queries" {
  script("a", [page(scored([90]), "c"), page(scored([70])), page(scored([50]), "c")])
  add_to_script("a", [page(scored([60])), page(scored([50]))])
  hold("b", scored([80]))
  with_plan(TestPlan { ..resumable, concurrent_searches: 1 }, () => {
    expect run_command(progress_command, input: "1\n2\n").exit_code == 1
    run = run_command(progress_command, input: "1\n2\n")
    expect reports_in(run.stdout).map(report => docs(report)) == [[900, 801, 700], [802, 500]]
    expect cursors_sent("a") == [none, "c", none, "c", none] and times_asked("b") == 2
  })
}

// ## A shard that was caught breaking its order

fn rising_pages() -> List<FakeResponse> { [page([hit(1, "a", 5)], "p2"), page([hit(2, "a", 9)])] }

fn falling_pages() -> List<FakeResponse> {
  [page([hit(1, "a", 5)], "p2"), page([hit(2, "a", 4)], "p3"), page([hit(4, "a", 3)])]
}

// Shard "b" answers just once, and late, with a result that beats the first page of "a".
fn with_late_rival(scene: fn()) {
  script("a", rising_pages())
  script("b", [page([hit(3, "b", 7)], delay: 300ms)])
  with_plan(TestPlan { ..resumable, top: 1 }, scene)
}

test "running again doesn't hide a shard that broke its order" {
  with_late_rival(() => {
    first = run_again()
    expect first.result.exit_code == 1 and docs(first.last) == [3] and first.last.certain == 0
    expect first.result.stderr == dropped_line("a", out_of_order, "q") + one_unsettled
    for _ in 0..2 {
      script("a", rising_pages())
      later = run_again()
      expect later.asked == ["p1", "p2"] and later.result == first.result
    }
  })
}

test "nor does repeating the query in one run" {
  with_late_rival(() => {
    add_to_script("a", rising_pages())
    expect reports_in(run_again("q\nq\n").result.stdout).map(report => report.certain) == [0, 0]
  })
}

test "a shard that broke its order is read to its end, and then the ranking settles" {
  with_late_rival(() => {
    _ = run_again()
    script("a", falling_pages())
    second = run_again()
    expect second.asked == ["p1", "p2", "p3"] and second.settles([3]) and second.last.certain == 1
    expect run_again().repeats(second)
  })
}

test "until then nothing is certain, though its new pages are kept" {
  with_late_rival(() => {
    _ = run_again()
    pages = falling_pages()
    script("a", [pages[0], pages[1], refusal(403), pages[2]])
    second = run_again()
    expect second.last.certain == 0 and second.result.exit_code == 1

    third = run_again()
    expect third.asked == ["p3"] and third.settles([3])
  })
}

test "a break is remembered after a kill, and after an expired cursor" {
  with_late_rival(() => {
    first = start_command(progress_command, piped_input: "q\n")
    wait(100ms)
    first.signal(:kill)
    expect first.stderr() == dropped_line("a", out_of_order, "q") and first.stdout() == ""

    pages = falling_pages()
    script("b", [page([hit(3, "b", 7)])])
    scripts: List<List<FakeResponse>> = [
      [pages[0], refusal(403)],
      [refusal(410), pages[0], pages[1], refusal(403)],
      [unanswered()],
    ]

    for responses in scripts {
      script("a", responses)
      run = run_again()
      expect script_left("a").is_empty() and docs(run.last) == [3] and run.last.certain == 0
    }
  })
}

test "a break counts for just its own query and shard" {
  script("a", rising_pages() + rising_pages() + [page([hit(1, "a", 5)], "p2"), unanswered()])
  hold("b", scored([7, 6, 5]))
  with_plan(TestPlan { ..resumable, top: 1, concurrent_searches: 1 }, () => {
    set_peer("b", :slow(100ms))
    reports = reports_in(run_again("q\nq\nr\n").result.stdout)
    expect reports.map(report => report.settled) == [false, false, true]

    // Each query takes two of its three pages.
    expect times_asked("b") == 4
  })
}

// An earlier version wrote this, when it didn't say why pages were discarded.
const file_with_discard: [u8] = embed "samples/discard.progress"

test "a discard in an older file isn't taken for a break" {
  with_plan(TestPlan { shards: ["a"], index_version: "v1", top: 3, page_size: 2 }, () => {
    write_file("kept", file_with_discard)
    run = run_again()
    expect run.asked.is_empty() and run.settles([1, 2, 3]) and run.last.certain == 3
  })
}

// ## Files as this version writes them, which later ones have to read

const file_of_two_shards: [u8] = embed "samples/two_shards.progress"
const file_of_four_pages: [u8] = embed "samples/four_pages.progress"
const file_with_break: [u8] = embed "samples/break.progress"

// This one also has a half-written end.
const file_that_started_over: [u8] = embed "samples/started_over.progress"

test "a file that has every page gives all of the lines, with no shard to ask" {
  plan = TestPlan {
    shards: ["east", "west"],
    index_version: "v1",
    deadlines_ms: [500, 1000],
    per_site: 1,
  }

  with_plan(plan, () => {
    write_file("kept", file_of_two_shards)
    run = run_again("\n  red panda \n")
    ending = `"settled":true,"certain":4,"results":[`
      + `{"rank":1,"doc":41,"site":"zoo.example","score":9.5,"certain":true},`
      + `{"rank":2,"doc":18,"site":"news.example","score":7.25,"certain":true},`
      + `{"rank":3,"doc":30,"site":"wiki.example","score":7.25,"certain":true},`
      + `{"rank":4,"doc":7,"site":"mirror.example","score":6,"certain":true}],"waiting_on":[]}`
    expect run.asked.is_empty() and run.settles([41, 18, 30, 7])
    expect run.result.stdout.lines() == [
      `{"query":"red panda","deadline_ms":500,` + ending,
      `{"query":"red panda","deadline_ms":1000,` + ending,
    ]
  })
}

test "a file's pages are used up to the read limit, and the rest once it's raised" {
  with_numbered_shard(() => {
    write_file("kept", file_of_four_pages)
    first = go_on(TestPlan { ..resumable, read_limit_bytes: 200 })
    expect first.asked.is_empty() and first.result.exit_code == 1 and first.last.certain == 1
    expect hits_in(first.last) == [hit(1, "w1.example", 9), hit(2, "w2.example", 8)]
    expect first.result.stderr == dropped_line("a", "read limit reached", "q") + one_unsettled

    second = go_on(resumable, "q\nq\n")
    expect second.asked.is_empty() and second.settles([1, 2, 3, 4]) and second.last.certain == 4
    expect reports_in(second.result.stdout) == [second.last, second.last]
  })
}

test "a file's break leaves nothing certain until the shard's last page is used" {
  plan = TestPlan { ..resumable, shards: ["a", "b"], top: 1 }
  with_plan(TestPlan { ..plan, read_limit_bytes: 200 }, () => {
    write_file("kept", file_with_break)
    first = run_again()
    expect first.asked.is_empty() and first.result.exit_code == 1
    expect hits_in(first.last) == [hit(3, "b.example", 7)] and first.last.certain == 0
    expect first.last.waiting_on == [OpenShard { shard: "a", error: "read limit reached" }]

    second = go_on(plan)
    expect second.asked.is_empty() and second.settles([3]) and second.last.certain == 1
  })
}

test "a file has only the pages since a shard started over" {
  with_numbered_shard(() => {
    write_file("kept", file_that_started_over)
    run = run_again()
    expect run.asked.is_empty() and run.settles([11]) and run.last.certain == 1
    expect hits_in(run.last) == [hit(11, "new.example", 5)]
  })
}

test "a file with one name changed is refused" {
  with_numbered_shard(() => {
    write_file("kept", file_of_four_pages.replace("w2.example", "w9.example"))
    expect refusal_of(progress_command).contains("damaged")
  })
}

// ## A progress file that's cut short, damaged or can't be written

test "wherever the file was cut short, the next run uses its whole lines, and mends its end" {
  set_time_limit(120s)
  with_numbered_shard(() => {
    first = go_on(TestPlan { ..resumable, top: 1 })
    whole = kept_bytes()
    for size in 0..whole.size {
      write_file("kept", whole[..size])
      pages = max(whole[..size].count(byte => byte == '\n') - 2, 0)
      run = go_on(TestPlan { ..resumable, top: 1 })
      expect run.asked == first.asked[pages..] and run.result == first.result
      expect kept_bytes() == whole
    }
  })
}

test "a file that's damaged anywhere before its end is refused, even in pages that aren't used" {
  set_time_limit(120s)
  with_numbered_shard(() => {
    _ = go_on(TestPlan { ..resumable, top: 1 }, "other\n")
    whole = kept_bytes()
    for at in 0..whole.size - 1 {
      var damaged = copy whole
      damaged[at] ^= 1
      write_file("kept", damaged)
      expect refusal_of(progress_command).starts_with(`topshards: "kept": it`)
    }

    var lines = whole.split('\n').map(line => copy line)
    _ = lines.remove(2)
    write_file("kept", lines.join("\n"))
    expect refusal_of(progress_command).contains("it's damaged")
  })
}

test "a refusal leaves even a half-written end alone" {
  with_numbered_shard(() => {
    stop_at_third_page()
    write_file("kept", concat([kept_bytes(), "half"]))
    set_plan(TestPlan { ..resumable, index_version: "v2" })
    expect refusal_of(progress_command).contains("index_version")
  })
}

const disk_is_full = "topshards: progress can't be kept: \"kept\": the disk is full\n"

fn set_free_bytes(bytes: Int) {
  main_host().edit_disk(disk => { disk.free_bytes = bytes })
}

test "if the disk fills, that's said once, the batch is finished, and no page follows the gap" {
  with_numbered_shard(() => {
    stop_at_third_page()
    answer_instead("a", "p4", [FakeResponse { ..numbered_page(4), delay_ms: 1000 }])
    set_free_bytes(20)
    process = start_command(progress_command, piped_input: "q\nr\nq\n")
    wait(500ms)
    expect process.stderr() == disk_is_full
    set_free_bytes(100_000)

    expect process.wait_for_exit(2s) == 3 and process.stderr() == disk_is_full
    expect reports_in(process.stdout()).map(report => docs(report)) == List.filled(3, [1, 2, 3, 4])
    next = go_on(top_four)
    expect next.asked == ["p3", "p4", "p5"] and next.settles([1, 2, 3, 4])
  })
}

test "a break is recorded if there's room for it, even after a page couldn't be" {
  with_numbered_shard(() => {
    stop_at_third_page()
    answer_instead("a", "p4", [page([hit(4, "risen", 99)])])
    set_free_bytes(100)
    second = go_on(top_four).result
    risen = dropped_line("a", out_of_order, "q")
    expect second.exit_code == 3 and second.stderr == disk_is_full + risen + one_unsettled

    set_free_bytes(100_000)
    answer_instead("a", "p6", [numbered_page(6, is_last: true)])
    expect go_on(top_four).asked == ["p1", "p2", "p3", "p4", "p5", "p6"]
  })
}

test "a break is recorded even in a file whose first lines couldn't be written at first" {
  script("a", [page(scored([1, 2]), delay: 1s)] + falling_pages())
  with_plan(TestPlan { ..resumable, top: 1 }, () => {
    write_file("kept", "")
    set_free_bytes(5)
    process = start_command(progress_command, piped_input: "q\n")
    wait(500ms)
    set_free_bytes(100_000)
    expect process.wait_for_exit(1s) == 3

    next = run_again()
    expect next.asked == ["p1", "p2", "p3"] and next.settles([1])
  })
}

test "a break that can't be recorded still holds for the rest of its run" {
  with_late_rival(() => {
    _ = run_command(progress_command)
    set_free_bytes(0)
    add_to_script("a", rising_pages())
    add_to_script("b", [page([hit(3, "b", 7)])])
    run = run_again("q\nq\n")
    expect run.result.exit_code == 3 and run.last.certain == 0
  })
}

test "a kept page that's spoiled during a run is asked for again, and none is skipped" {
  with_numbered_shard(() => {
    _ = go_on(top_four)
    answer_instead("a", "p1", [FakeResponse { ..numbered_page(1), delay_ms: 1000 }])
    set_plan(TestPlan { ..top_four, concurrent_searches: 1 })
    process = start_command(progress_command, piped_input: "other\nq\n")
    wait(500ms)
    spoiled = kept_bytes().replace("site3", "site9")
    main_host().edit_disk(disk => { disk.files["kept"] = spoiled })

    expect process.wait_for_exit(1s) == 3 and process.stderr().lines().size == 1
    expect docs(reports_in(process.stdout())[1]) == [1, 2, 3, 4]
    expect cursors_sent("a")[10..] == ["p3", "p4", "p5"]
  })
}

test "after a kill or a disk fault at any moment, the next run has what was reported" {
  hold("a", scored([90, 70, 50]))
  hold("b", scored([80, 60]))
  with_plan(TestPlan { ..resumable, deadlines_ms: [150, 250, 3600000] }, () => {
    for shard in ["a", "b"] { set_peer(shard, :slow(100ms)) }
    fault = each(sim.FaultKind.crash, :error)
    first = simulate(only: [fault], () => run_command(progress_command, input: "q\n"))

    // With no shard to ask, the line shows just what was kept.
    for shard in ["a", "b"] { set_peer(shard, :status(403), optional: true) }
    kept = docs(reports_in(run_command(progress_command, input: "q\n").stdout)[0])
    if first.exit_code != 3 {
      expect reports_in(first.stdout).all(report => docs(report).all(doc => kept.has(doc)))
    }

    for shard in ["a", "b"] { set_peer(shard, :ok, optional: true) }
    earlier = Peers.asked.size
    last = run_command(progress_command, input: "q\n")
    expect last.exit_code == 0 and docs(reports_in(last.stdout)[2]) == [900, 800, 700, 600, 500]
    expect Peers.asked.size - earlier == 5 - kept.size
  })
}

// ## Boosts

test "a plan may boost any websites, or none, by up to a million either way" {
  boosts = each(
    `{"wiki.example": 1.5, "www.wiki.example": 0, "best.example": 1000000, "farm.example": -1000000}`,
    "\{\}",
  )
  with_plan(TestPlan { shards: ["a"], site_boosts: boosts }, () => {
    expect run_command("plan") == CommandResult {}
  })
}

test "any other boosts are refused, by the field's name" {
  boosts = each(
    `{"wiki.example": "1.5"}`,
    `{"wiki.example": "NaN"}`,
    `{"wiki.example": null}`,
    `{"wiki.example": true}`,
    `{"wiki.example": 1e999}`,
    `{"wiki.example": 1000000.5}`,
    `{"farm.example": -1000000.5}`,
    `{"wiki.example": 1, "WIKI.example.": 1}`,
    `{"wiki.example": 1, "wiki.example": 1}`,
    `{".": 2}`,
    `{"": 0}`,
    `["wiki.example"]`,
    `[["wiki.example", 1]]`,
    "[]",
    "null",
    "1.5",
  )
  with_plan(TestPlan { shards: ["a"], site_boosts: boosts }, () => {
    expect refusal_of("plan").contains("site_boosts")
  })
}

const mixed_page = `{"next":null,"results":[{"doc":1,"site":"farm.example","score":9},`
  + `{"doc":2,"site":"news.example","score":8},{"doc":4,"site":"farm.example","score":7.5},`
  + `{"doc":3,"site":"wiki.example","score":7},{"doc":5,"site":"en.wiki.example","score":6},`
  + `{"doc":2,"site":"wiki.example","score":5}]}`

// The settled ranking of `mixed_page`, as each result's document, score and website.
fn boosted_ranking(plan: TestPlan) -> Text {
  script("a", [FakeResponse { body: mixed_page }])
  var ranking = ""
  with_plan(plan, () => {
    run = run_command("plan queries")
    [report] = reports_in(run.stdout) else panic("expected one report")
    expect run.exit_code == 0 and report.settled and times_asked("a") == 1
    ranking = report.results
      .map(result => "{result.doc} ({result.score}) {result.site.trim_suffix(".example")}")
      .join(", ")
  })

  ranking
}

test "a negative boost moves a website down, even below 0" {
  expect boosted_ranking(TestPlan { site_boosts: `{"farm.example":-10}` })
    == "2 (8) news, 3 (7) wiki, 5 (6) en.wiki, 1 (-1) farm, 4 (-2.5) farm"
}

test "a boost's name may be spelled any way, and equal sums go by document number" {
  expect boosted_ranking(TestPlan { site_boosts: `{"Wiki.Example.":1}`, top: 3 })
    == "1 (9) farm, 2 (8) news, 3 (8) wiki"
}

test "a document's best copy has the best sum, and a subdomain isn't boosted" {
  expect boosted_ranking(TestPlan { site_boosts: `{"wiki.example":4}` })
    == "3 (11) wiki, 1 (9) farm, 2 (9) wiki, 4 (7.5) farm, 5 (6) en.wiki"
}

test "a boosted website has only its usual share" {
  expect boosted_ranking(TestPlan { site_boosts: `{"wiki.example":4}`, per_site: 1 })
    == "3 (11) wiki, 1 (9) farm, 2 (8) news, 5 (6) en.wiki"
}

test "a boost of 0, or for a website that no shard has, leaves the ranking as it is" {
  site_boosts: Text? = each(`{"wiki.example":0,"other.example":3}`, none)
  expect boosted_ranking(TestPlan { site_boosts })
    == "1 (9) farm, 2 (8) news, 4 (7.5) farm, 3 (7) wiki, 5 (6) en.wiki"
}

test "a shard is read as deep as a boost could matter, and no deeper" {
  hold("a", numbered_hits())
  (boosts, expected, pages) = each(
    (`{"site9":7.5}`, [1, 9], 10),
    (`{"site9":1000000}`, [9, 1], 10),
    (`{"absent":3}`, [1, 2], 6),
    (`{"site1":-1000000}`, [2, 3], 4),
    (`{"site1":0,"site9":-0.0}`, [1, 2], 3),
  )
  with_plan(TestPlan { top: 2, per_site: 1, page_size: 1, site_boosts: boosts }, () => {
    run = run_command("plan queries")
    expect run.exit_code == 0 and docs(reports_in(run.stdout)[0]) == expected
    expect times_asked("a") == pages
  })
}

test "kept pages have the shard's own scores, so each run adds just its own boosts" {
  with_numbered_shard(() => {
    plan = TestPlan { ..resumable, top: 2, site_boosts: `{"site2":1.5}` }
    first = go_on(plan)
    expect first.asked == ["p1", "p2", "p3"] and first.settles([2, 1])
    expect first.last.results[0].score == 99.5 and go_on(plan).repeats(first)

    plain = go_on(TestPlan { ..resumable, top: 2 })
    expect plain.asked.is_empty() and plain.last.results.map(result => result.score) == [99.0, 98.0]

    deeper = go_on(TestPlan { ..resumable, top: 2, site_boosts: `{"site4":4}` })
    expect deeper.asked == ["p4", "p5", "p6"] and deeper.settles([4, 1])
  })
}

// ## Website names

test "case makes no difference to a website's name, outside ASCII too" {
  script("a", [page([hit(1, "BÜCHER.example", 9), hit(2, "bücher.example", 8)])])
  with_plan(TestPlan { per_site: 1, site_boosts: `{"bücher.example":1}` }, () => {
    expect hits_in(reports_in(run_command("plan queries").stdout)[0])
      == [hit(1, "bücher.example", 10)]
  })
}

test "boosts may not name a website in two cases, but nothing else is unified" {
  (boosts, is_refused) = each(
    (`{"bücher.example": 1, "BÜCHER.example.": 2}`, true),
    (`{"пример.рф": 1, "ПРИМЕР.РФ": 1}`, true),
    (
      `{"straße.example": 1, "strasse.example": 2, "bücher.example": 3, "xn--bcher-kva.example": 4}`,
      false,
    ),
  )
  with_plan(TestPlan { shards: ["a"], site_boosts: boosts }, () => {
    if is_refused {
      expect refusal_of("plan").contains("site_boosts")
    } else {
      expect run_command("plan") == CommandResult {}
    }
  })
}

// An earlier version wrote this, when it only put ASCII in lower case.
const file_with_capitals: [u8] = embed "samples/capitals.progress"

test "names in an older file's pages are compared, boosted and written in lower case" {
  (books, news) = ("bücher.example", "news.example")
  shared_out: List<Hit> = [hit(1, books, 9), hit(3, news, 7)]
  moved_down: List<Hit> = [hit(3, news, 7), hit(1, books, -1), hit(2, books, -2)]
  plain = TestPlan { shards: ["a"], index_version: "v1" }
  (plan, expected) = each(
    (TestPlan { ..plain, per_site: 1 }, shared_out),
    (TestPlan { ..plain, site_boosts: `{"BÜCHER.example":-10}` }, moved_down),
  )
  with_plan(plan, () => {
    write_file("kept", file_with_capitals)
    run = run_again()
    expect run.result.exit_code == 0 and run.asked.is_empty() and hits_in(run.last) == expected
    expect run.last.settled and run.last.certain == expected.size
  })
}

test "a page with a result on \".\" is refused" {
  script("a", [page([hit(1, ".", 9)])])
  with_plan(TestPlan {}, () => {
    run = run_command("plan queries")
    expect run.exit_code == 1 and reports_in(run.stdout)[0].results.is_empty()
    expect run.stderr.starts_with(`topshards: query "cats": dropped shard "a": bad page`)
  })
}

// Each has its simple lower case, from Unicode's tables. Several differ under full lower case, case
// folding or normalization, and some change in length.
table Letter      | written: Str | lower: Str {
  dot             | "."          | "."
  ascii           | "A"          | "a"
  umlaut          | "Ü"          | "ü"
  combining       | "U\u{308}"   | "u\u{308}"
  dotted_i        | "İ"          | "i"
  sigma           | "Σ"          | "σ"
  final_sigma     | "ς"          | "ς"
  sharp_s         | "ß"          | "ß"
  capital_sharp_s | "ẞ"          | "ß"
  long_s          | "ſ"          | "ſ"
  kelvin          | "\u{212a}"   | "k"
  stroked_a       | "\u{23a}"    | "\u{2c65}"
  deseret         | "\u{10400}"  | "\u{10428}"
}

// The progress file of an earlier version, whose only page has document 1 on `site`.
fn older_file(site: Str) -> Text {
  header = progress_format.Header { index_version: "v1", page_size: 1 }
  start = first_line + progress_format.header_line(first_line.size, header)
  hits: List<Hit> = [hit(1, site.trim_suffix(".").lower_ascii(), scores.to_key(9.0))]
  reply = Reply { page: Page { hits, rest: :exhausted }, next: none, body_bytes: 100 }
  start + progress_format.page_line(start.size, Label { query: "q", shard: "a" }, reply)
}

test "any name is the same website in a result, a boost and a kept page, and is never empty" (
  drawn: [Letter?; 3],
) {
  letters = drawn.filter_map(letter => letter)
  ending = each("", ".")
  name = letters.map(letter => letter.written).join("") + ending
  lower = letters.map(letter => letter.lower).join("") + ending
  site = lower.trim_suffix(".")
  script("a", [page([hit(1, name, 9)])])
  with_plan(resumable, () => {
    if site.is_empty() {
      run = run_again()
      expect run.last.results.is_empty() and run.result.stderr.contains("bad page")
      return
    }

    plan = TestPlan { ..resumable, site_boosts: "\{{json.quote(name)}:1\}" }
    first = go_on(plan)
    expect first.settles([1]) and hits_in(first.last) == [hit(1, site, 10)]
    expect go_on(plan).repeats(first)

    write_file("kept", older_file(name))
    expect go_on(plan).repeats(first)
  })
}
