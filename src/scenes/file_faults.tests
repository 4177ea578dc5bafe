// Progress files that are refused, cut short, damaged or can't be written.
import sim
import server/scenarios {
  CommandResult, FakeResponse, Peers, main_host, run_command, set_peer, start_command, wait,
  write_file,
}
import ./fake_shards {
  FakeShards, answer_instead, cursors_sent, hold, numbered_page, page, scored, script,
}
import ./plans { TestPlan, set_plan, with_plan }
import ./runs {
  disk_is_full, docs, go_on, kept_bytes, progress_command, refusal_of, reports_in, resumable,
  set_free_bytes, stop_at_third_page, top_four, with_numbered_shard,
}

with scenarios
with Peers = FakeShards {}

// ## Refusals

test "the option needs an index version, and no plan may have an empty one" {
  with_plan(TestPlan { shards: ["a"] }, () => {
    expect refusal_of(progress_command).contains("index_version")
    for value in [`""`, "1"] {
      set_plan(TestPlan { shards: ["a"], raw_field: "\"index_version\":{value}" })
      expect refusal_of("plan").contains("index_version")
    }
  })
}

test "a run that's refused for its queries makes no progress file" {
  with_numbered_shard(() => {
    expect refusal_of("plan missing --progress kept").contains("missing")
  })
}

test "even an empty batch fixes the index version and the page size, and nothing else" {
  with_numbered_shard(() => {
    if each(false, true) { write_file("kept", "") }
    expect run_command(progress_command) == CommandResult {}
    for (version, size, fields) in [
      ("v2", 1, "index_version"),
      ("v1", 50, "page_size"),
      ("v2", 50, "index_version and page_size"),
    ] {
      set_plan(TestPlan { index_version: version, page_size: size, deadlines_ms: [1] })
      expect refusal_of(progress_command)
        == "topshards: \"kept\": it was made with another {fields}\n"
    }

    set_plan(TestPlan {
      ..resumable,
      shards: ["b"],
      deadlines_ms: [500, 5000],
      top: 100,
      per_site: 1,
    })

    expect run_command(progress_command) == CommandResult {}
  })
}

test "a file that isn't a progress file, or can't be opened, is refused by name" {
  with_numbered_shard(() => {
    write_file("kept", each("red panda\ngiant panda\n", "x", "\n"))
    expect refusal_of(progress_command) == "topshards: \"kept\": it isn't a progress file\n"
    expect refusal_of("plan --progress plan").contains(`"plan"`)
    expect refusal_of("plan --progress /dev/null").contains("/dev/null")
    expect refusal_of("plan --progress nowhere/kept").contains("nowhere/kept")
  })
}

test "a progress file is refused while another run is using it" {
  script("a", [page([], delay: 1s)])
  with_plan(resumable, () => {
    first = start_command(progress_command, piped_input: "q\n")
    wait(500ms)
    expect refusal_of(progress_command) == "topshards: \"kept\": another run is using it\n"
    expect first.wait_for_exit(1s) == 0 and run_command(progress_command) == CommandResult {}
  })
}

test "a file that's damaged anywhere before its end is refused, even in pages that aren't used" {
  set_time_limit(120s)
  with_numbered_shard(() => {
    _ = go_on(TestPlan { ..resumable, top: 1 }, "other\n")
    whole = kept_bytes()
    for at in 0..whole.size - 1 {
      var damaged = copy whole
      damaged[at] ^= 1
      write_file("kept", damaged)
      expect refusal_of(progress_command).starts_with(`topshards: "kept": it`)
    }

    var lines = whole.split('\n').map(line => copy line)
    _ = lines.remove(2)
    write_file("kept", lines.join("\n"))
    expect refusal_of(progress_command).contains("it's damaged")
  })
}

test "a refusal leaves even a half-written end alone" {
  with_numbered_shard(() => {
    stop_at_third_page()
    write_file("kept", concat([kept_bytes(), "half"]))
    set_plan(TestPlan { ..resumable, index_version: "v2" })
    expect refusal_of(progress_command).contains("index_version")
  })
}

// ## Kills and failures

test "wherever the file was cut short, the next run uses its whole lines, and mends its end" {
  set_time_limit(120s)
  with_numbered_shard(() => {
    first = go_on(TestPlan { ..resumable, top: 1 })
    whole = kept_bytes()
    for size in 0..whole.size {
      write_file("kept", whole[..size])
      pages = max(whole[..size].count(byte => byte == '\n') - 2, 0)
      run = go_on(TestPlan { ..resumable, top: 1 })
      expect run.asked == first.asked[pages..] and run.result == first.result
      expect kept_bytes() == whole
    }
  })
}

test "if a new progress file can't be written, the batch still runs, and exits with 3" {
  script("a", [page(scored([90]))])
  with_plan(resumable, () => {
    write_file("kept", "")
    set_free_bytes(each(0, 5, 30))
    run = run_command(progress_command, input: "q\n")
    expect run.exit_code == 3 and reports_in(run.stdout)[0].settled
    expect run.stderr == disk_is_full

    set_free_bytes(1000)
    expect run_command(progress_command) == CommandResult {}
  })
}

test "if the disk fills, that's said once, the batch is finished, and no page follows the gap" {
  with_numbered_shard(() => {
    stop_at_third_page()
    answer_instead("a", "p4", [FakeResponse { ..numbered_page(4), delay_ms: 1000 }])
    set_free_bytes(20)
    process = start_command(progress_command, piped_input: "q\nr\nq\n")
    wait(500ms)
    expect process.stderr() == disk_is_full
    set_free_bytes(100_000)

    expect process.wait_for_exit(2s) == 3 and process.stderr() == disk_is_full
    expect reports_in(process.stdout()).map(report => docs(report)) == List.filled(3, [1, 2, 3, 4])
    next = go_on(top_four)
    expect next.asked == ["p3", "p4", "p5"] and next.settles([1, 2, 3, 4])
  })
}

test "a kept page that's spoiled during a run is asked for again, and none is skipped" {
  with_numbered_shard(() => {
    _ = go_on(top_four)
    answer_instead("a", "p1", [FakeResponse { ..numbered_page(1), delay_ms: 1000 }])
    set_plan(TestPlan { ..top_four, concurrent_searches: 1 })
    process = start_command(progress_command, piped_input: "other\nq\n")
    wait(500ms)
    spoiled = kept_bytes().replace("site3", "site9")
    main_host().edit_disk(disk => { disk.files["kept"] = spoiled })

    expect process.wait_for_exit(1s) == 3 and process.stderr().lines().size == 1
    expect docs(reports_in(process.stdout())[1]) == [1, 2, 3, 4]
    expect cursors_sent("a")[10..] == ["p3", "p4", "p5"]
  })
}

test "after a kill or a disk fault at any moment, the next run has what was reported" {
  hold("a", scored([90, 70, 50]))
  hold("b", scored([80, 60]))
  with_plan(TestPlan { ..resumable, deadlines_ms: [150, 250, 3600000] }, () => {
    for shard in ["a", "b"] { set_peer(shard, :slow(100ms)) }
    fault = each(sim.FaultKind.crash, :error)
    first = simulate(only: [fault], () => run_command(progress_command, input: "q\n"))

    // With no shard to ask, the line shows just what was kept.
    for shard in ["a", "b"] { set_peer(shard, :status(403), optional: true) }
    kept = docs(reports_in(run_command(progress_command, input: "q\n").stdout)[0])
    if first.exit_code != 3 {
      expect reports_in(first.stdout).all(report => docs(report).all(doc => kept.has(doc)))
    }

    for shard in ["a", "b"] { set_peer(shard, :ok, optional: true) }
    earlier = Peers.asked.size
    last = run_command(progress_command, input: "q\n")
    expect last.exit_code == 0 and docs(reports_in(last.stdout)[2]) == [900, 800, 700, 600, 500]
    expect Peers.asked.size - earlier == 5 - kept.size
  })
}
