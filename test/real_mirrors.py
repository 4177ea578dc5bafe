#!/usr/bin/env python3
"""Runs the built program on documents that have copies on several websites, for speed."""
import json
import pathlib
import random
import resource

from real_shards import finished, full_ranking, given, hits_sent, start


def search(title, shards, top=10, per_site=2, progress=None):
    """Checks the ranking of these shards' results. Returns it, with the seconds of CPU it took."""
    given[title] = shards
    before = resource.getrusage(resource.RUSAGE_CHILDREN)
    plan = {"top": top, "per_site": per_site, "deadlines_ms": [300_000]}
    process = start(shards, [title], progress=progress, **plan)
    report = json.loads(process.stdout.readline())
    assert process.wait() == 0 and report["settled"]
    after = resource.getrusage(resource.RUSAGE_CHILDREN)
    cpu = after.ru_utime + after.ru_stime - before.ru_utime - before.ru_stime
    print(f"{title}: {cpu:.1f} s of CPU")

    ranking = [(hit["doc"], hit["site"], hit["score"]) for hit in report["results"]]
    assert ranking == full_ranking(shards, title, top, per_site, {}), title
    return ranking, cpu


def check_tied_mirrors():
    """Falling document numbers with equal scores cost little more than rising ones, or a rerun."""
    def listing(docs):
        return {"s0": [
            {"doc": doc, "site": f"{prefix}site{doc % 3}.example", "score": 1}
            for doc in docs
            for prefix in (["", "www."] if doc % 5 == 0 else [""])
        ]}

    progress = pathlib.Path("mirrors.progress")
    progress.unlink(missing_ok=True)
    _, rising = search("rising", listing(range(1, 200_001)))
    falling = listing(range(200_000, 0, -1))
    for _ in ["from the shard", "from the file"]:
        ranking, cpu = search("falling", falling, progress=progress)
        assert [doc for doc, _, _ in ranking] == [1, 2, 3, 4, 5, 6, 10, 15, 20, 25]
        assert [site.startswith("www.") for _, site, _ in ranking] == [False] * 6 + [True] * 4
        assert cpu < 4 * rising and hits_sent["falling"] == 240_000, (cpu, rising)


def drawn_shards(order, site_count, site_of_copy):
    """A third of the documents have one to three copies, on the websites that the caller picks."""
    rng, hits = random.Random(0), []
    for doc in range(20_000, 0, -1):
        site = f"site{rng.randrange(site_count)}"
        other_sites = [f"site{rng.randrange(site_count)}" for _ in range(rng.randint(1, 3))]
        copies = [site_of_copy(site, other) for other in other_sites if doc % 3 == 0]
        hits += [{"doc": doc, "site": name, "score": 1} for name in [site, *copies]]
    if order == "ties":
        return {"s0": hits}

    # The better half comes once the worse has been read, and some copies are in each.
    for hit in hits:
        hit["score"] = rng.random()
    hits.sort(key=lambda hit: -hit["score"])
    return {"late0": hits[:len(hits) // 2], "s0": hits[len(hits) // 2:]}


def check_cost_of_copies():
    """Wherever the copies are, they cost little more than on their documents' own websites."""
    places = {
        "a twin that ranks later": lambda site, _: f"www.{site}",
        "a twin that ranks earlier": lambda site, _: f"m.{site}",
        "one archive": lambda *_: "archive",
        "any website": lambda _, other: other,
    }
    costs = {}
    for order, top, site_count in [("ties", 10, 5), ("ties", 5000, 2500), ("late", 5000, 2500)]:
        def cpu_for(place, site_of_copy):
            shards = drawn_shards(order, site_count, site_of_copy)
            return search(f"{order}, top {top}, copies on {place}", shards, top)[1]

        plain = cpu_for("the same website", lambda site, _: site)
        for place, site_of_copy in places.items():
            costs[order, top, place] = cpu_for(place, site_of_copy) - 4 * plain

    # The half second is for searches that are too quick to time.
    assert max(costs.values()) < 0.5, [case for case, cost in costs.items() if cost >= 0.5]


if __name__ == "__main__":
    check_cost_of_copies()
    check_tied_mirrors()
    finished.set()
