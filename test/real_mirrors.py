#!/usr/bin/env python3
"""Runs the built program on documents that have copies on several websites, for speed."""
import json
import pathlib
import random
import resource

from real_shards import finished, full_ranking, given, hits_sent, start


def search(title, shards, top=10, per_site=2, progress=None):
    """Checks the ranking of these shards' results. Returns it, with the seconds of CPU it took."""
    given[title] = shards
    before = resource.getrusage(resource.RUSAGE_CHILDREN)
    plan = {"top": top, "per_site": per_site, "deadlines_ms": [300_000]}
    process = start(shards, [title], progress=progress, **plan)
    report = json.loads(process.stdout.readline())
    assert process.wait() == 0 and report["settled"]
    after = resource.getrusage(resource.RUSAGE_CHILDREN)
    cpu = after.ru_utime + after.ru_stime - before.ru_utime - before.ru_stime
    print(f"{title}: {cpu:.1f} s of CPU")

    ranking = [(hit["doc"], hit["site"], hit["score"]) for hit in report["results"]]
    assert ranking == full_ranking(shards, title, top, per_site, {}), title
    return ranking, cpu


def check_tied_mirrors():
    """Falling document numbers with equal scores cost little more than rising ones, or a rerun."""
    def listing(docs):
        return {"s0": [
            {"doc": doc, "site": f"{prefix}site{doc % 3}.example", "score": 1}
            for doc in docs
            for prefix in (["", "www."] if doc % 5 == 0 else [""])
        ]}

    progress = pathlib.Path("mirrors.progress")
    progress.unlink(missing_ok=True)
    _, rising = search("rising", listing(range(1, 200_001)))
    falling = listing(range(200_000, 0, -1))
    for _ in ["from the shard", "from the file"]:
        ranking, cpu = search("falling", falling, progress=progress)
        assert [doc for doc, _, _ in ranking] == [1, 2, 3, 4, 5, 6, 10, 15, 20, 25]
        assert [site.startswith("www.") for _, site, _ in ranking] == [False] * 6 + [True] * 4
        assert cpu < 4 * rising and hits_sent["falling"] == 240_000, (cpu, rising)


def check_long_list_with_twins():
    """Half of the shards are late, so most of a long list is replaced."""
    def listing(twin_share):
        rng = random.Random(0)

        def draw():
            doc = rng.randrange(800_000)
            prefix = "www." if rng.random() < twin_share else ""
            return {"doc": doc, "site": f"{prefix}site{doc % 60_000}.example", "score": rng.random()}

        return {
            f"{kind}{i}": sorted((draw() for _ in range(100_000)), key=lambda hit: -hit["score"])
            for kind in ["s", "late"]
            for i in range(8)
        }

    _, plain = search("a long list", listing(0), top=100_000)
    _, twinned = search("a long list with twins", listing(0.1), top=100_000)
    assert twinned < 3 * plain, (twinned, plain)


check_tied_mirrors()
check_long_list_with_twins()
finished.set()
