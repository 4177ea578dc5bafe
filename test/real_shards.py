#!/usr/bin/env python3
"""Runs the built program against real HTTP shards, for size, speed and real time."""
import collections
import functools
import itertools
import json
import os
import random
import resource
import subprocess
import threading
import time
import urllib.parse
from http.server import BaseHTTPRequestHandler, ThreadingHTTPServer

finished = threading.Event()
flood_was_read = threading.Event()
hits_sent = collections.Counter()
drips_begun = collections.Counter()
refusals = []
bottomless_sizes = []
given = {}  # Each shard's results, for the queries whose results aren't drawn here.


@functools.cache
def contents(shard, query):
    """A query is "SEED SIZE SITES [SHAPE]": each shard has SIZE results, from SITES websites."""
    if query in given:
        return given[query][shard]
    _, size, sites, *shape = query.split()
    size, sites = int(size), int(sites)
    rng = random.Random(f"{shard} {query}")
    docs = [rng.randrange(size * 20) for _ in range(size)]
    hits = [
        {"doc": doc, "site": f"site{doc % sites}", "score": rng.randrange(-size, size) / 7}
        for doc in docs
    ]
    for hit in hits:
        if shape == ["crowded"] and hit["doc"] % 50 != 0:
            hit["site"] = "giant"
        if shape == ["mirrored"]:
            hit["site"] = f"site{rng.randrange(sites)}"
        if shape == ["tied"]:
            hit["score"] = 1
    return sorted(hits, key=lambda hit: -hit["score"])


def ranked_page(shard, query, start, end):
    hits = contents(shard, query)
    page = {"results": hits[start:end], "next": str(end) if end < len(hits) else None}
    if shard.startswith("bounded") and end < len(hits):
        page["bound"] = hits[end]["score"]
    return page


def restless_page(shard, start, end):
    """Never the last page, and its scores all tie, so a search can't settle on any machine. It
    moves the shard's documents to websites that rank earlier, so everything is ranked again."""
    docs = random.Random(shard).sample(range(10**9), end - start)
    hits = [{"doc": doc, "site": f"{doc}.{10**9 - end}", "score": 1} for doc in docs]
    return {"results": hits, "next": str(end)}


class Shard(BaseHTTPRequestHandler):
    protocol_version = "HTTP/1.1"
    disable_nagle_algorithm = True

    def do_GET(self):
        url = urllib.parse.urlsplit(self.path)
        shard = url.path.split("/")[1]
        if shard == "hung" or "q=unanswered" in url.query:
            finished.wait(120)
            return
        if shard == "endless":
            self.send_flood()
            return
        if shard == "missing":
            self.send_error(404)
            return
        if shard == "overloaded":
            self.send_broken_refusal()
            return
        if shard.startswith("dripping"):
            self.send_drips(shard)
            return
        args = dict(urllib.parse.parse_qsl(url.query))
        start = int(args.get("cursor", 0))
        end = start + int(args["limit"])
        if args["q"] == "bottomless":
            self.send_bottomless_page(start)
            return
        if shard.startswith("late") and start == 0:
            time.sleep(1)
        if shard.startswith("restless"):
            page = restless_page(shard, start, end)
        else:
            page = ranked_page(shard, args["q"], start, end)
        hits_sent[args["q"]] += len(page["results"])
        self.send_body(json.dumps(page).encode())

    def send_body(self, body):
        self.send_response(200)
        self.send_header("Content-Length", str(len(body)))
        self.end_headers()
        self.wfile.write(body)

    def send_bottomless_page(self, start):
        """New documents that all tie. It does stop, so that a failing test spares the machine."""
        if sum(bottomless_sizes) > 150_000_000:
            self.send_error(404)
            return
        end = start + 200_000
        hits = ",".join(f'{{"doc":{doc},"site":"s{doc}","score":1}}' for doc in range(start, end))
        body = f'{{"results":[{hits}],"next":"{end}"}}'.encode()
        bottomless_sizes.append(len(body))
        self.send_body(body)

    def send_flood(self):
        self.send_response(200)
        self.send_header("Transfer-Encoding", "chunked")
        self.end_headers()
        self.close_connection = True
        for _ in range(256):
            self.wfile.write(b"100000\r\n" + b" " * 0x100000 + b"\r\n")
        flood_was_read.set()

    def send_broken_refusal(self):
        refusals.append(self.path)
        self.send_response(503)
        self.send_header("Retry-After", "10")
        self.send_header("Content-Length", "100")
        self.end_headers()
        self.close_connection = True

    def send_drips(self, shard):
        """Begins a last page, and then adds spaces, so the connection is never idle for long."""
        _, status, framing = shard.split("-")
        self.send_response(int(status))
        self.send_header("Retry-After", "10")
        if framing == "sized":
            self.send_header("Content-Length", "1000")
        if framing == "chunked":
            self.send_header("Transfer-Encoding", "chunked")
        self.end_headers()
        self.close_connection = True
        drips_begun[shard] += 1
        for piece in [b'{"results":[],"next":null}'] + [b" "] * 200:
            chunk = b"%x\r\n%s\r\n" % (len(piece), piece)
            self.wfile.write(chunk if framing == "chunked" else piece)
            time.sleep(0.05)

    def handle(self):
        try:
            super().handle()
        except ConnectionError:
            pass  # The program drops a request that no longer matters.

    def log_message(self, *_):
        pass


class Server(ThreadingHTTPServer):
    request_queue_size = 1024


def full_ranking(shards, query, top, per_site, boosts):
    hits = [
        {**hit, "score": hit["score"] + boosts.get(hit["site"], 0)}
        for shard in shards
        for hit in contents(shard, query)
    ]
    ranking, docs, sites = [], set(), collections.Counter()
    for hit in sorted(hits, key=lambda hit: (-hit["score"], hit["doc"], hit["site"])):
        if hit["doc"] not in docs and sites[hit["site"]] < per_site:
            docs.add(hit["doc"])
            sites[hit["site"]] += 1
            ranking.append((hit["doc"], hit["site"], hit["score"]))
    return ranking[:top]


def start(shards, queries, stderr=None, progress=None, preexec_fn=None, **plan):
    base = f"http://127.0.0.1:{server.server_port}"
    plan["shards"] = [{"name": shard, "url": f"{base}/{shard}"} for shard in shards]
    if progress:
        plan["index_version"] = "v1"
    with open("plan.json", "w") as file:
        json.dump(plan, file)
    with open("queries", "w") as file:
        file.write("\n".join(queries))
    command = [os.environ["PROGRAM"], "plan.json", "queries"]
    if progress:
        command += ["--progress", progress]
    return subprocess.Popen(
        command, stdout=subprocess.PIPE, stderr=stderr, text=True, preexec_fn=preexec_fn
    )


def check_batch(title, shard_count, queries, top, per_site, page_size, kind="s", boosts=None):
    shards = [f"{kind}{i}" for i in range(shard_count)]
    expected = {query: full_ranking(shards, query, top, per_site, boosts or {}) for query in queries}
    plan = {"top": top, "per_site": per_site, "page_size": page_size, "deadlines_ms": [60_000]}
    if boosts:
        plan["site_boosts"] = boosts
    began = time.monotonic()
    process = start(shards, queries, **plan)
    reports = [json.loads(line) for line in process.stdout]
    assert process.wait() == 0
    assert sorted(report["query"] for report in reports) == sorted(queries)
    for report in reports:
        results = [(hit["doc"], hit["site"], hit["score"]) for hit in report["results"]]
        assert results == expected[report["query"]], report["query"]
        assert report["settled"] and report["certain"] == len(results)
    read = sum(hits_sent[query] for query in queries)
    print(f"{title}: read {read} results in {time.monotonic() - began:.1f} s")
    return read


def cpu_for(query, top, page_size):
    before = resource.getrusage(resource.RUSAGE_CHILDREN)
    check_batch(f"{query}, top {top}, pages of {page_size}", 10, [query], top, 2, page_size)
    after = resource.getrusage(resource.RUSAGE_CHILDREN)
    return after.ru_utime + after.ru_stime - before.ru_utime - before.ru_stime


def check_cost_of_ranking():
    """However often the list changes, ranking costs little more than reading every shard does."""
    reading = cpu_for("0 6000 1", 10, 20)
    shapes = ["even", "crowded", "mirrored", "tied"]
    costs = {
        (shape, top, page_size): cpu_for(f"0 6000 100000 {shape}", top, page_size) / reading
        for shape, top, page_size in itertools.product(shapes, [1000, 10_000], [20, 2000])
    }
    assert max(costs.values()) < 10, {case: round(cost) for case, cost in costs.items()}


def check_hung_shard():
    began = time.monotonic()
    process = start(["s0", "hung"], ["0 50 50"], deadlines_ms=[500, 1500])
    for deadline in [0.5, 1.5]:
        report = json.loads(process.stdout.readline())
        assert deadline <= time.monotonic() - began < deadline + 5
        assert report["certain"] == 0 and {"shard": "hung"} in report["waiting_on"]
    assert process.wait(10) == 1


def check_endless_page():
    """The program has to hang up, or one broken shard could use up its memory."""
    process = start(["s0", "endless"], ["0 50 50"], deadlines_ms=[20_000])
    report = json.loads(process.stdout.readline())
    assert process.wait(10) == 1 and not flood_was_read.is_set()
    assert report["certain"] == 0 and len(report["results"]) == 10
    assert report["waiting_on"] == [{"shard": "endless", "error": "bad page: it's too large"}]


def check_endless_shard():
    """A shard whose pages never end is read up to the default limit, and the batch goes on."""
    process = start(["s0"], ["bottomless", "0 1 1"], concurrent_searches=1, deadlines_ms=[20_000])
    bad, good = [json.loads(line) for line in process.stdout]
    assert sum(bottomless_sizes[:-1]) < 100_000_000 <= sum(bottomless_sizes), sum(bottomless_sizes)
    assert not bad["settled"] and bad["certain"] == 0
    assert bad["waiting_on"] == [{"shard": "s0", "error": "read limit reached"}]
    assert good["settled"] and len(good["results"]) == 1 and process.wait(10) == 1


def check_broken_refusal():
    """A shard that asks for a pause gets it, even if the body of its refusal breaks off."""
    process = start(["overloaded"], ["0 50 50"], deadlines_ms=[1500])
    assert process.wait(10) == 1 and len(refusals) == 1, refusals


def check_dripping_bodies():
    """The timeout covers a whole page, however it's framed. A refusal goes by its status."""
    pages = [f"dripping-200-{framing}" for framing in ["sized", "chunked", "unframed"]]
    refusal = "dripping-503-sized"
    process = start(pages + [refusal], ["q"], request_timeout_ms=500, deadlines_ms=[2500])
    assert json.loads(process.stdout.readline())["waiting_on"] == [
        *({"shard": shard, "error": "timed out"} for shard in pages),
        {"shard": refusal, "error": "status 503"},
    ]
    assert process.wait(10) == 1
    assert all(drips_begun[shard] > 1 for shard in pages) and drips_begun[refusal] == 1, drips_begun


def check_deadline_while_busy():
    """Two hundred pages at a time, each of them slow to merge, mustn't hold up a deadline."""
    shards, queries = [f"restless{i}" for i in range(50)], [f"busy {i}" for i in range(4)]
    deadlines = [2000, 4000]
    began = time.monotonic()
    process = start(shards, queries, top=50_000, per_site=1, page_size=1000, deadlines_ms=deadlines)
    lines = [(line, time.monotonic() - began) for line in process.stdout]
    assert process.wait(10) == 1

    written = []
    for line, seconds in lines:
        report = json.loads(line)
        written.append((report["query"], report["deadline_ms"]))
        assert 0 <= seconds - report["deadline_ms"] / 1000 < 1.5, (written[-1], seconds)
        # Every shard is still being read, so the search really was busy.
        assert report["waiting_on"] == [{"shard": shard} for shard in shards]
    assert sorted(written) == list(itertools.product(queries, deadlines))


def check_lines_stay_whole():
    """Each line is larger than the pipe, so several searches are waiting to write at once."""
    queries = [f"{i} 3000 3000" for i in range(4)]
    process = start(["s0"], queries, top=3000, page_size=3000, deadlines_ms=[30_000, 60_000])
    time.sleep(1)
    assert sorted(json.loads(line)["query"] for line in process.stdout) == sorted(queries * 2)
    assert process.wait(10) == 0


def check_unread_warnings():
    """The warnings overfill their pipe. That holds up no report, and none of them is lost."""
    queries = [f'{i} "long" {"x" * 2000}' for i in range(100)]
    process = start(["missing"], queries, subprocess.PIPE, deadlines_ms=[20_000])
    watchdog = threading.Timer(30, process.kill)
    watchdog.start()
    reports = [json.loads(process.stdout.readline()) for _ in queries]
    watchdog.cancel()
    assert all(report["waiting_on"][0]["error"] == "status 404" for report in reports)
    *warnings, _ = process.stderr
    assert sorted(warnings) == sorted(
        f'topshards: query {json.dumps(query)}: dropped shard "missing": status 404\n'
        for query in queries
    )
    assert process.wait(10) == 1


def check_unwritable_warnings():
    """A full disk or a closed pipe on standard error changes no report and no exit code."""
    def run(stderr):
        plan = {"top": 1, "read_limit_bytes": 1, "deadlines_ms": [20_000]}
        process = start(["s0"], ["0 50 50"] * 9, stderr, **plan)
        output, warnings = process.communicate(timeout=30)
        assert process.returncode == 0
        return output, warnings

    output, warnings = run(subprocess.PIPE)
    assert warnings.count("read limit reached") == 9
    reader, writer = os.pipe()
    os.close(reader)
    for target in ["/dev/full", writer]:
        with open(target, "w") as stderr:
            assert run(stderr) == (output, None)


def check_slow_reader():
    """The reports overfill the pipe. The search must still stop at its last deadline."""
    query = "0 100000 1"
    contents("s0", query)
    deadlines = list(range(1, 1001))
    process = start(["s0"], [query], page_size=1, deadlines_ms=deadlines)
    time.sleep(3)
    sent = sum(hits_sent.values())
    time.sleep(1)
    assert sum(hits_sent.values()) == sent
    assert len(process.stdout.readlines()) == len(deadlines) and process.wait(10) == 1


server = Server(("127.0.0.1", 0), Shard)
threading.Thread(target=server.serve_forever, daemon=True).start()

if __name__ == "__main__":
    read = check_batch("many searches", 16, [f"{i} 200 40" for i in range(100)], 10, 2, 10)
    assert read < 16 * 100 * 200 / 4  # Most of each shard is never read.
    queries = [f"{i} 100 40" for i in range(30)]
    check_batch("shards that send bounds", 16, queries, 10, 2, 1, "bounded")
    check_batch("a long list", 100, ["0 2000 500"], 5000, 20, 50)
    began = time.monotonic()
    check_batch("a very long list, in small pages", 20, ["0 10000 50000"], 50_000, 2, 20)
    assert time.monotonic() - began < 25
    check_batch("one website, so every shard is read to its end", 8, ["0 25000 1"], 10, 2, 100)
    check_cost_of_ranking()
    check_hung_shard()
    check_endless_page()
    check_endless_shard()
    check_broken_refusal()
    check_dripping_bodies()
    check_deadline_while_busy()
    check_lines_stay_whole()
    check_unread_warnings()
    check_unwritable_warnings()
    check_slow_reader()
    finished.set()
