#!/usr/bin/env python3
"""Runs the built program with --progress, for real kills, locks, limits and time."""
import json
import os
import pathlib
import random
import resource
import subprocess
import time

from rig import Server, by_query, draw_shards, hung_shard, numbered_queries, restless_shard


def new_progress_file():
    path = pathlib.Path("run.progress")
    path.unlink(missing_ok=True)
    return path


def check_killed_runs():
    """A batch that's killed several times ends with the lines of one that ran straight through."""
    queries, plan = numbered_queries(200), {"page_size": 3, "deadlines_ms": [60_000]}
    with Server(draw_shards(16, size=60, site_count=30, queries=queries)) as server:
        process = server.start_program(queries, **plan)
        expected = sorted(process.stdout)
        assert process.wait() == 0

        seed = random.randrange(10**9)
        print(f"killing runs with seed {seed}")
        rng, progress = random.Random(seed), new_progress_file()
        written = {}  # How many results had been sent for each query whose line was written.
        for line_count in sorted(rng.sample(range(180), 6)):
            process = server.start_program(queries, progress=progress, **plan)
            lines = [process.stdout.readline() for _ in range(line_count)]
            time.sleep(rng.random() / 50)
            process.kill()
            process.wait()
            time.sleep(0.3)  # The shards answer the requests that were under way.
            for query in (json.loads(line)["query"] for line in lines):
                written.setdefault(query, server.hits_sent[query])

        process = server.start_program(queries, progress=progress, **plan)
        assert sorted(process.stdout) == expected and process.wait() == 0
        assert written == {query: server.hits_sent[query] for query in written}


def check_unusable_progress_files():
    def check_refused(progress):
        with Server(draw_shards(1, size=5, site_count=5)) as server:
            process = server.start_program(["q"], subprocess.PIPE, progress, deadlines_ms=[1000])
            output, message = process.communicate(timeout=10)
        assert process.returncode == 2 and output == "" and str(progress) in message, message
        assert server.hits_sent["q"] == 0

    progress = new_progress_file()
    with Server({"hung": hung_shard}) as server:
        user = server.start_program(["q"], progress=progress, deadlines_ms=[1, 60_000])
        user.stdout.readline()
        check_refused(progress)
        user.kill()
        user.wait()

    for make, remove in [(os.mkdir, os.rmdir), (os.mkfifo, os.unlink)]:
        make(new_progress_file())
        check_refused(progress)
        remove(progress)
    check_refused("/dev/null")
    check_refused("nowhere/run.progress")


def check_progress_file_that_fills():
    """The write that passes the limit is cut short, and the system sends SIGXFSZ for the rest."""
    def run(preexec_fn):
        queries, plan = numbered_queries(10), {"deadlines_ms": [60_000]}
        with Server(draw_shards(1, size=100, site_count=1, queries=queries)) as server:
            process = server.start_program(queries, subprocess.PIPE, progress, preexec_fn, **plan)
            output, message = process.communicate(timeout=60)
        return process.returncode, sorted(output.splitlines()), message.splitlines()

    progress = new_progress_file()
    code, lines, messages = run(lambda: resource.setrlimit(resource.RLIMIT_FSIZE, (5000, 5000)))
    # Scripts get a development build, whose runtime adds this line. Other builds don't.
    runtime_line = "Disk.write_at failed: too_large (said once an hour)"
    assert code == 3 and len(lines) == 10
    assert [message for message in messages if message != runtime_line] == [
        f"topshards: progress can't be kept: \"{progress}\": it's too large"
    ]
    assert run(None) == (0, lines, [])


def check_deadline_while_loading():
    """One search's kept pages take seconds to merge. Another's lines still come on time.

    There are some 500 pages. After the first 55, their results are inserted into a list of 10,000.
    """
    shard = by_query({"busy": restless_shard, "unanswered": hung_shard})
    plan = {"top": 50_000, "per_site": 1, "page_size": 1000, "read_limit_bytes": 3_000_000}
    options = {"stderr": subprocess.DEVNULL, "progress": new_progress_file(), **plan}
    with Server({f"restless{i}": shard for i in range(10)}) as server:
        first = server.start_program(["busy"], deadlines_ms=[60_000], **options)
        results = json.loads(first.stdout.readline())["results"]
        assert first.wait() == 1

        sent, deadlines = server.hits_sent["busy"], list(range(100, 1001, 100))
        second = server.start_program(["busy", "unanswered"], deadlines_ms=deadlines, **options)
        lines = [(line, time.monotonic()) for line in second.stdout]
        assert second.wait() == 1 and server.hits_sent["busy"] == sent
    reports = [(json.loads(line), at) for line, at in lines]
    assert all(report["results"] == results for report, _ in reports if report["query"] == "busy")

    # If loading held the other search up, its lines would all be due, and come together.
    times = [at for report, at in reports if report["query"] == "unanswered"]
    assert 0.4 < times[-1] - times[0] < 2, times

    # A search's clock starts once its kept pages are merged, so this shows that it was still at it.
    loaded = min(at for report, at in reports if report["query"] == "busy")
    assert loaded > times[-1], "loading was too quick, or held up the start of the other search"


check_killed_runs()
check_unusable_progress_files()
check_progress_file_that_fills()
check_deadline_while_loading()
