#!/usr/bin/env python3
"""Runs the built program with --progress, for real kills, locks, limits and time."""
import json
import os
import pathlib
import random
import resource
import subprocess
import time

from real_shards import finished, hits_sent, start


def new_progress_file():
    path = pathlib.Path("run.progress")
    path.unlink(missing_ok=True)
    return path


def check_killed_runs():
    """A batch that's killed several times ends with the lines of one that ran straight through."""
    shards, queries = [f"s{i}" for i in range(16)], [f"{i} 60 30" for i in range(200)]
    plan = {"page_size": 3, "deadlines_ms": [60_000]}
    process = start(shards, queries, **plan)
    expected = sorted(process.stdout)
    assert process.wait() == 0

    seed = random.randrange(10**9)
    print(f"killing runs with seed {seed}")
    rng, progress = random.Random(seed), new_progress_file()
    written = {}  # How many results had been sent for each query whose line was written.
    for line_count in sorted(rng.sample(range(180), 6)):
        process = start(shards, queries, progress=progress, **plan)
        lines = [process.stdout.readline() for _ in range(line_count)]
        time.sleep(rng.random() / 50)
        process.kill()
        process.wait()
        time.sleep(0.3)  # The shards answer the requests that were under way.
        for query in (json.loads(line)["query"] for line in lines):
            written.setdefault(query, hits_sent[query])

    process = start(shards, queries, progress=progress, **plan)
    assert sorted(process.stdout) == expected and process.wait() == 0
    assert written == {query: hits_sent[query] for query in written}


def check_unusable_progress_files():
    def check_refused(progress):
        process = start(["s0"], ["refused 5 5"], subprocess.PIPE, progress, deadlines_ms=[1000])
        output, message = process.communicate(timeout=10)
        assert process.returncode == 2 and output == "" and str(progress) in message, message
        assert hits_sent["refused 5 5"] == 0

    progress = new_progress_file()
    user = start(["hung"], ["q"], progress=progress, deadlines_ms=[1, 60_000])
    user.stdout.readline()
    check_refused(progress)
    user.kill()
    user.wait()

    for make, remove in [(os.mkdir, os.rmdir), (os.mkfifo, os.unlink)]:
        make(new_progress_file())
        check_refused(progress)
        remove(progress)
    check_refused("/dev/null")
    check_refused("nowhere/run.progress")


def check_progress_file_that_fills():
    """The write that passes the limit is cut short, and the system sends SIGXFSZ for the rest."""
    def run(preexec_fn):
        queries = [f"{i} 100 1" for i in range(10)]
        plan = {"deadlines_ms": [60_000]}
        process = start(["s0"], queries, subprocess.PIPE, progress, preexec_fn, **plan)
        output, message = process.communicate(timeout=60)
        return process.returncode, sorted(output.splitlines()), message.splitlines()

    progress = new_progress_file()
    code, lines, messages = run(lambda: resource.setrlimit(resource.RLIMIT_FSIZE, (5000, 5000)))
    # Scripts get a development build, whose runtime adds this line. Other builds don't.
    runtime_line = "Disk.write_at failed: too_large (said once an hour)"
    assert code == 3 and len(lines) == 10
    assert [message for message in messages if message != runtime_line] == [
        f"topshards: progress can't be kept: \"{progress}\": it's too large"
    ]
    assert run(None) == (0, lines, [])


def check_deadline_while_loading():
    """One search's kept pages take seconds to merge. Another's lines still come on time."""
    shards, progress = [f"restless{i}" for i in range(10)], new_progress_file()
    plan = {"top": 50_000, "per_site": 1, "page_size": 1000, "read_limit_bytes": 1_000_000}
    first = start(shards, ["busy"], subprocess.DEVNULL, progress, deadlines_ms=[60_000], **plan)
    results = json.loads(first.stdout.readline())["results"]
    assert first.wait() == 1

    sent, deadlines = hits_sent["busy"], list(range(100, 1001, 100))
    queries = ["busy", "unanswered"]
    second = start(shards, queries, subprocess.DEVNULL, progress, deadlines_ms=deadlines, **plan)
    lines = [(line, time.monotonic()) for line in second.stdout]
    assert second.wait() == 1 and hits_sent["busy"] == sent
    reports = [(json.loads(line), at) for line, at in lines]
    assert all(report["results"] == results for report, _ in reports if report["query"] == "busy")

    # If loading held the other search up, its lines would all be due, and come together.
    times = [at for report, at in reports if report["query"] == "unanswered"]
    assert 0.4 < times[-1] - times[0] < 2, times


check_killed_runs()
check_unusable_progress_files()
check_progress_file_that_fills()
check_deadline_while_loading()
finished.set()
