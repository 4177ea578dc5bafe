#!/usr/bin/env python3
"""Runs the built program on documents that have copies on several websites, for speed."""
import pathlib
import random

from rig import HonestShard, check_batch


def check_tied_mirrors():
    """Falling document numbers with equal scores cost little more than rising ones, or a rerun."""
    def listing(docs):
        return {"s0": HonestShard({"q": [
            {"doc": doc, "site": f"{prefix}site{doc % 3}.example", "score": 1}
            for doc in docs
            for prefix in (["", "www."] if doc % 5 == 0 else [""])
        ]})}

    progress = pathlib.Path("mirrors.progress")
    progress.unlink(missing_ok=True)
    rising = check_batch("rising", listing(range(1, 200_001)), deadline_ms=300_000)
    falling = listing(range(200_000, 0, -1))
    for title, hits_read in [("falling, from the shard", 240_000), ("falling, from the file", 0)]:
        batch = check_batch(title, falling, deadline_ms=300_000, progress=progress)
        ranking = batch.rankings["q"]
        assert [doc for doc, _, _ in ranking] == [1, 2, 3, 4, 5, 6, 10, 15, 20, 25]
        assert [site.startswith("www.") for _, site, _ in ranking] == [False] * 6 + [True] * 4
        assert batch.cpu < 4 * rising.cpu and batch.hits_read == hits_read, (batch.cpu, rising.cpu)


def shards_with_copies(order, site_count, site_of_copy):
    """A third of the documents have one to three copies, on the websites that the caller picks."""
    rng, hits = random.Random(0), []
    for doc in range(20_000, 0, -1):
        site = f"site{rng.randrange(site_count)}"
        other_sites = [f"site{rng.randrange(site_count)}" for _ in range(rng.randint(1, 3))]
        copies = [site_of_copy(site, other) for other in other_sites if doc % 3 == 0]
        hits += [{"doc": doc, "site": name, "score": 1} for name in [site, *copies]]
    if order == "ties":
        return {"s0": HonestShard({"q": hits})}

    # The better half comes once the worse has been read, and some copies are in each.
    for hit in hits:
        hit["score"] = rng.random()
    hits.sort(key=lambda hit: -hit["score"])
    better, worse = hits[:len(hits) // 2], hits[len(hits) // 2:]
    return {"late0": HonestShard({"q": better}, is_late=True), "s0": HonestShard({"q": worse})}


def check_cost_of_copies():
    """Wherever the copies are, they cost little more than on their documents' own websites."""
    places = {
        "a twin that ranks later": lambda site, _: f"www.{site}",
        "a twin that ranks earlier": lambda site, _: f"m.{site}",
        "one archive": lambda *_: "archive",
        "any website": lambda _, other: other,
    }
    costs = {}
    for order, top, site_count in [("ties", 10, 5), ("ties", 5000, 2500), ("late", 5000, 2500)]:
        def cpu_for(place, site_of_copy):
            shards = shards_with_copies(order, site_count, site_of_copy)
            title = f"{order}, top {top}, copies on {place}"
            return check_batch(title, shards, top=top, deadline_ms=300_000).cpu

        plain = cpu_for("the same website", lambda site, _: site)
        for place, site_of_copy in places.items():
            costs[order, top, place] = cpu_for(place, site_of_copy) - 4 * plain

    # The half second is for searches that are too quick to time.
    assert max(costs.values()) < 0.5, [case for case, cost in costs.items() if cost >= 0.5]


check_cost_of_copies()
check_tied_mirrors()
