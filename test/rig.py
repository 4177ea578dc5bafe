"""What the scripts share: real HTTP shards on the loopback address, and runs of the built program.

A shard is a function that answers a Request.
"""
import collections
import dataclasses
import json
import os
import random
import resource
import subprocess
import threading
import time
import urllib.parse
from http.server import BaseHTTPRequestHandler, ThreadingHTTPServer


class Request(BaseHTTPRequestHandler):
    """Asks for the results of `query` from position `start` up to `end`."""
    protocol_version = "HTTP/1.1"
    disable_nagle_algorithm = True

    def do_GET(self):
        url = urllib.parse.urlsplit(self.path)
        args = dict(urllib.parse.parse_qsl(url.query))
        self.shard = url.path.split("/")[1]
        self.query = args["q"]
        self.start = int(args.get("cursor", 0))
        self.end = self.start + int(args["limit"])
        self.server.shards[self.shard](self)

    def send_page(self, page):
        self.server.hits_sent[self.query] += len(page["results"])
        self.send_body(json.dumps(page).encode())

    def send_body(self, body):
        self.send_response(200)
        self.send_header("Content-Length", str(len(body)))
        self.end_headers()
        self.wfile.write(body)

    def handle(self):
        try:
            super().handle()
        except ConnectionError:
            pass  # The program abandons a request that no longer matters.

    def log_message(self, *_):
        pass


class Server(ThreadingHTTPServer):
    """Serves these shards, by name, during a `with` block. `hits_sent` counts by query."""
    request_queue_size = 1024

    def __init__(self, shards):
        super().__init__(("127.0.0.1", 0), Request)
        self.shards = shards
        self.hits_sent = collections.Counter()
        self.finished = threading.Event()

    def __enter__(self):
        threading.Thread(target=self.serve_forever, args=[0.05], daemon=True).start()
        return self

    def __exit__(self, *_):
        self.finished.set()
        self.shutdown()
        self.server_close()

    def start_program(self, queries, stderr=None, progress=None, preexec_fn=None, **plan):
        base = f"http://127.0.0.1:{self.server_port}"
        plan["shards"] = [{"name": shard, "url": f"{base}/{shard}"} for shard in self.shards]
        command = [os.environ["PROGRAM"], "plan.json", "queries"]
        if progress:
            plan["index_version"] = "v1"
            command += ["--progress", progress]
        with open("plan.json", "w") as file:
            json.dump(plan, file)
        with open("queries", "w") as file:
            file.write("\n".join(queries))
        return subprocess.Popen(
            command, stdout=subprocess.PIPE, stderr=stderr, text=True, preexec_fn=preexec_fn
        )


@dataclasses.dataclass
class HonestShard:
    """`results` has each query's, best first. One that `is_late` takes 1 s over its first page."""
    results: dict
    sends_bounds: bool = False
    is_late: bool = False

    def __call__(self, request):
        if self.is_late and request.start == 0:
            time.sleep(1)
        hits, end = self.results[request.query], request.end
        page = {"results": hits[request.start:end], "next": str(end) if end < len(hits) else None}
        if self.sends_bounds and end < len(hits):
            page["bound"] = hits[end]["score"]
        request.send_page(page)


def hung_shard(request):
    request.server.finished.wait(120)


def restless_shard(request):
    """Never sends its last page, and its scores all tie, so a search can't settle on any machine.

    Each page has the same documents again, on websites that rank earlier, so all of its results
    change a long list. What makes it slow to merge is its size. A page of 1,000 is sorted with all
    the results so far, until there are so many of those that inserting is quicker. Each result then
    shifts the list twice, as its old copy leaves and it comes in.
    """
    docs = random.Random(request.shard).sample(range(10**9), request.end - request.start)
    hits = [{"doc": doc, "site": f"{doc}.{10**9 - request.end}", "score": 1} for doc in docs]
    request.send_page({"results": hits, "next": str(request.end)})


def by_query(shards):
    """A shard that answers each query as the one that's given for it does."""
    return lambda request: shards[request.query](request)


def draw_hits(seed, size, site_count, shape):
    rng = random.Random(seed)
    docs = [rng.randrange(size * 20) for _ in range(size)]
    hits = [
        {"doc": doc, "site": f"site{doc % site_count}", "score": rng.randrange(-size, size) / 7}
        for doc in docs
    ]
    for hit in hits:
        if shape == "crowded" and hit["doc"] % 50 != 0:
            hit["site"] = "giant"
        if shape == "mirrored":
            hit["site"] = f"site{rng.randrange(site_count)}"
        if shape == "tied":
            hit["score"] = 1
    return sorted(hits, key=lambda hit: -hit["score"])


def draw_shards(count, size, site_count, queries=("q",), shape="even", sends_bounds=False):
    """Honest shards that each have `size` results for each query, from `site_count` websites."""
    def results_of(shard):
        return {query: draw_hits(f"{shard} {query}", size, site_count, shape) for query in queries}

    return {f"s{i}": HonestShard(results_of(i), sends_bounds) for i in range(count)}


def numbered_queries(count):
    return [f"query {i}" for i in range(count)]


def full_ranking(shards, query, top, per_site, boosts):
    hits = [
        {**hit, "score": hit["score"] + boosts.get(hit["site"], 0)}
        for shard in shards.values()
        for hit in shard.results[query]
    ]
    ranking, docs, sites = [], set(), collections.Counter()
    for hit in sorted(hits, key=lambda hit: (-hit["score"], hit["doc"], hit["site"])):
        if hit["doc"] not in docs and sites[hit["site"]] < per_site:
            docs.add(hit["doc"])
            sites[hit["site"]] += 1
            ranking.append((hit["doc"], hit["site"], hit["score"]))
    return ranking[:top]


def cpu_until_exit(process, timeout=None):
    """Waits for a process that hasn't been waited for, and returns its seconds of CPU."""
    before = resource.getrusage(resource.RUSAGE_CHILDREN)
    process.wait(timeout)
    after = resource.getrusage(resource.RUSAGE_CHILDREN)
    return after.ru_utime + after.ru_stime - before.ru_utime - before.ru_stime


Batch = collections.namedtuple("Batch", ["rankings", "hits_read", "cpu"])


def check_batch(title, shards, queries=("q",), top=10, per_site=2, deadline_ms=60_000, **options):
    """Checks that each query settles on the ranking of all that these honest shards hold."""
    with Server(shards) as server:
        process = server.start_program(
            queries, top=top, per_site=per_site, deadlines_ms=[deadline_ms], **options
        )
        reports = [json.loads(line) for line in process.stdout]
        cpu = cpu_until_exit(process)
    assert process.returncode == 0, title
    assert sorted(report["query"] for report in reports) == sorted(queries)

    rankings, boosts = {}, options.get("site_boosts", {})
    for report in reports:
        query = report["query"]
        rankings[query] = [(hit["doc"], hit["site"], hit["score"]) for hit in report["results"]]
        assert rankings[query] == full_ranking(shards, query, top, per_site, boosts), (title, query)
        assert report["settled"] and report["certain"] == len(rankings[query])

    hits_read = sum(server.hits_sent.values())
    print(f"{title}: read {hits_read} results in {cpu:.1f} s of CPU")
    return Batch(rankings, hits_read, cpu)
