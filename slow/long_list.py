#!/usr/bin/env python3
"""Times a list of 100,000 with copies. Run it in an empty folder, with the program's path in PROGRAM."""
import pathlib
import random
import sys

sys.path.insert(0, str(pathlib.Path(__file__).resolve().parent.parent / "test"))
from rig import HonestShard, check_batch


def check_long_list_with_twins():
    """Half of the shards are late, so most of a long list is replaced."""
    def listing(twin_share):
        rng = random.Random(0)

        def draw():
            doc = rng.randrange(800_000)
            prefix = "www." if rng.random() < twin_share else ""
            return {"doc": doc, "site": f"{prefix}site{doc % 60_000}.example", "score": rng.random()}

        def draw_shard(is_late):
            hits = sorted((draw() for _ in range(100_000)), key=lambda hit: -hit["score"])
            return HonestShard({"q": hits}, is_late=is_late)

        return {f"s{i}": draw_shard(is_late=i >= 8) for i in range(16)}

    plain = check_batch("a long list", listing(0), top=100_000, deadline_ms=300_000)
    twinned = check_batch("a long list with twins", listing(0.1), top=100_000, deadline_ms=300_000)
    assert twinned.cpu < 3 * plain.cpu, (twinned.cpu, plain.cpu)


check_long_list_with_twins()
