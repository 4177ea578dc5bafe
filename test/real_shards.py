#!/usr/bin/env python3
"""Runs the built program against real HTTP shards, for size, speed and real time."""
import collections
import itertools
import json
import os
import subprocess
import threading
import time

from rig import (
    Server, by_query, check_batch, cpu_until_exit, draw_shards, hung_shard, numbered_queries,
    restless_shard,
)


def check_many_searches():
    queries = numbered_queries(100)
    shards = draw_shards(16, size=200, site_count=40, queries=queries)
    batch = check_batch("many searches", shards, queries, page_size=10)
    assert batch.hits_read < 16 * 100 * 200 / 4  # Most of each shard is never read.

    queries = numbered_queries(30)
    shards = draw_shards(16, size=100, site_count=40, queries=queries, sends_bounds=True)
    check_batch("shards that send bounds", shards, queries, page_size=1)


def check_deep_searches():
    shards = draw_shards(100, size=2000, site_count=500)
    check_batch("a long list", shards, top=5000, per_site=20, page_size=50)

    began = time.monotonic()
    shards = draw_shards(20, size=10_000, site_count=50_000)
    check_batch("a very long list, in small pages", shards, top=50_000)
    assert time.monotonic() - began < 25

    shards = draw_shards(8, size=25_000, site_count=1)
    check_batch("one website, so every shard is read to its end", shards, page_size=100)


def check_cost_of_ranking():
    """However often the list changes, ranking costs little more than reading every shard does."""
    reading = check_batch("just reading", draw_shards(10, size=6000, site_count=1)).cpu
    costs = {}
    for shape in ["even", "crowded", "mirrored", "tied"]:
        shards = draw_shards(10, size=6000, site_count=100_000, shape=shape)
        for top, page_size in itertools.product([1000, 10_000], [20, 2000]):
            title = f"{shape}, top {top}, pages of {page_size}"
            costs[title] = check_batch(title, shards, top=top, page_size=page_size).cpu / reading
    assert max(costs.values()) < 10, {case: round(cost) for case, cost in costs.items()}


def small_shard():
    return draw_shards(1, size=50, site_count=50)["s0"]


def check_hung_shard():
    with Server({"s0": small_shard(), "hung": hung_shard}) as server:
        began = time.monotonic()
        process = server.start_program(["q"], deadlines_ms=[500, 1500])
        for deadline in [0.5, 1.5]:
            report = json.loads(process.stdout.readline())
            assert deadline <= time.monotonic() - began < deadline + 5
            assert report["certain"] == 0 and {"shard": "hung"} in report["waiting_on"]
        assert process.wait(10) == 1


def check_endless_page():
    """The program has to hang up, or one broken shard could use up its memory."""
    flood_was_read = threading.Event()

    def flood(request):
        request.send_response(200)
        request.send_header("Transfer-Encoding", "chunked")
        request.end_headers()
        request.close_connection = True
        for _ in range(256):
            request.wfile.write(b"100000\r\n" + b" " * 0x100000 + b"\r\n")
        flood_was_read.set()

    with Server({"s0": small_shard(), "endless": flood}) as server:
        process = server.start_program(["q"], deadlines_ms=[20_000])
        report = json.loads(process.stdout.readline())
        assert process.wait(10) == 1 and not flood_was_read.is_set()
    assert report["certain"] == 0 and len(report["results"]) == 10
    assert report["waiting_on"] == [{"shard": "endless", "error": "bad page: it's too large"}]


def check_endless_shard():
    """A shard whose pages never end is read up to the default limit, and the batch goes on."""
    sizes = []

    def bottomless(request):
        """New documents that all tie. It does stop, so that a failing test spares the machine."""
        if sum(sizes) > 150_000_000:
            request.send_error(404)
            return
        docs = range(request.start, request.start + 200_000)
        hits = ",".join(f'{{"doc":{doc},"site":"s{doc}","score":1}}' for doc in docs)
        body = f'{{"results":[{hits}],"next":"{docs.stop}"}}'.encode()
        sizes.append(len(body))
        request.send_body(body)

    answers = {"bottomless": bottomless, "q": draw_shards(1, size=1, site_count=1)["s0"]}
    with Server({"s0": by_query(answers)}) as server:
        process = server.start_program(answers, concurrent_searches=1, deadlines_ms=[20_000])
        bad, good = [json.loads(line) for line in process.stdout]
    assert sum(sizes[:-1]) < 100_000_000 <= sum(sizes), sum(sizes)
    assert not bad["settled"] and bad["certain"] == 0
    assert bad["waiting_on"] == [{"shard": "s0", "error": "read limit reached"}]
    assert good["settled"] and len(good["results"]) == 1 and process.wait(10) == 1


def check_broken_refusal():
    """A shard that asks for a pause gets it, even if the body of its refusal breaks off."""
    refusals = []

    def overloaded(request):
        refusals.append(request.path)
        request.send_response(503)
        request.send_header("Retry-After", "10")
        request.send_header("Content-Length", "100")
        request.end_headers()
        request.close_connection = True

    with Server({"overloaded": overloaded}) as server:
        process = server.start_program(["q"], deadlines_ms=[1500])
        assert process.wait(10) == 1 and len(refusals) == 1, refusals


def check_dripping_bodies():
    """The timeout covers a whole page, however it's framed. A refusal goes by its status."""
    begun = collections.Counter()

    def dripping(status, framing):
        """Begins a last page, and then adds spaces, so the connection is never idle for long."""
        def answer(request):
            request.send_response(status)
            request.send_header("Retry-After", "10")
            if framing == "sized":
                request.send_header("Content-Length", "1000")
            if framing == "chunked":
                request.send_header("Transfer-Encoding", "chunked")
            request.end_headers()
            request.close_connection = True
            begun[request.shard] += 1
            for piece in [b'{"results":[],"next":null}'] + [b" "] * 200:
                chunk = b"%x\r\n%s\r\n" % (len(piece), piece)
                request.wfile.write(chunk if framing == "chunked" else piece)
                time.sleep(0.05)

        return answer

    pages = {framing: dripping(200, framing) for framing in ["sized", "chunked", "unframed"]}
    with Server({**pages, "refusing": dripping(503, "sized")}) as server:
        process = server.start_program(["q"], request_timeout_ms=500, deadlines_ms=[2500])
        assert json.loads(process.stdout.readline())["waiting_on"] == [
            *({"shard": shard, "error": "timed out"} for shard in pages),
            {"shard": "refusing", "error": "status 503"},
        ]
        assert process.wait(10) == 1
    assert all(begun[shard] > 1 for shard in pages) and begun["refusing"] == 1, begun


def check_deadline_while_busy():
    """Two hundred pages at a time, each of them slow to merge, mustn't hold up a deadline.

    The list is so long that each page is sorted with all the others, up to some 250 of them.
    """
    shards, queries = {f"restless{i}": restless_shard for i in range(50)}, numbered_queries(4)
    deadlines = [2000, 4000]
    with Server(shards) as server:
        began, own_cpu = time.monotonic(), time.process_time()
        process = server.start_program(
            queries, top=50_000, per_site=1, page_size=1000, deadlines_ms=deadlines
        )
        lines = [(line, time.monotonic() - began) for line in process.stdout]
        merging, serving = cpu_until_exit(process, timeout=10), time.process_time() - own_cpu
    assert process.returncode == 1
    assert merging > serving, f"pages no longer pile up: {merging} s against {serving} s"

    written = []
    for line, seconds in lines:
        report = json.loads(line)
        written.append((report["query"], report["deadline_ms"]))
        assert 0 <= seconds - report["deadline_ms"] / 1000 < 1.5, (written[-1], seconds)
        # Every shard is still being read, so the search didn't end early.
        assert report["waiting_on"] == [{"shard": shard} for shard in shards]
    assert sorted(written) == list(itertools.product(queries, deadlines))


def check_lines_stay_whole():
    """Each line is larger than the pipe, so several searches are waiting to write at once."""
    queries = numbered_queries(4)
    with Server(draw_shards(1, size=3000, site_count=3000, queries=queries)) as server:
        process = server.start_program(
            queries, top=3000, page_size=3000, deadlines_ms=[30_000, 60_000]
        )
        time.sleep(1)
        assert sorted(json.loads(line)["query"] for line in process.stdout) == sorted(queries * 2)
        assert process.wait(10) == 0


def check_unread_warnings():
    """The warnings overfill their pipe. That holds up no report, and none of them is lost."""
    queries = [f'{i} "long" {"x" * 2000}' for i in range(100)]
    with Server({"missing": lambda request: request.send_error(404)}) as server:
        process = server.start_program(queries, subprocess.PIPE, deadlines_ms=[20_000])
        watchdog = threading.Timer(30, process.kill)
        watchdog.start()
        reports = [json.loads(process.stdout.readline()) for _ in queries]
        watchdog.cancel()
    assert all(report["waiting_on"][0]["error"] == "status 404" for report in reports)
    *warnings, _ = process.stderr
    assert sorted(warnings) == sorted(
        f'topshards: query {json.dumps(query)}: dropped shard "missing": status 404\n'
        for query in queries
    )
    assert process.wait(10) == 1


def check_unwritable_warnings():
    """A full disk or a closed pipe on standard error changes no report and no exit code."""
    def run(stderr):
        plan = {"top": 1, "read_limit_bytes": 1, "deadlines_ms": [20_000]}
        with Server({"s0": small_shard()}) as server:
            process = server.start_program(["q"] * 9, stderr, **plan)
            output, warnings = process.communicate(timeout=30)
        assert process.returncode == 0
        return output, warnings

    output, warnings = run(subprocess.PIPE)
    assert warnings.count("read limit reached") == 9
    reader, writer = os.pipe()
    os.close(reader)
    for target in ["/dev/full", writer]:
        with open(target, "w") as stderr:
            assert run(stderr) == (output, None)


def check_slow_reader():
    """The reports overfill the pipe. The search must still stop at its last deadline."""
    deadlines = list(range(1, 1001))
    with Server(draw_shards(1, size=100_000, site_count=1)) as server:
        process = server.start_program(["q"], page_size=1, deadlines_ms=deadlines)
        time.sleep(3)
        sent = server.hits_sent["q"]
        time.sleep(1)
        assert server.hits_sent["q"] == sent
        assert len(process.stdout.readlines()) == len(deadlines) and process.wait(10) == 1


check_many_searches()
check_deep_searches()
check_cost_of_ranking()
check_hung_shard()
check_endless_page()
check_endless_shard()
check_broken_refusal()
check_dripping_bodies()
check_deadline_while_busy()
check_lines_stay_whole()
check_unread_warnings()
check_unwritable_warnings()
check_slow_reader()
