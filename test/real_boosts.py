#!/usr/bin/env python3
"""Runs the built program with site_boosts, for real floats, size and speed."""
import random
import resource

from real_shards import check_batch, finished


def check_large_boost():
    """Once the favored website is full, the rest of each shard is left unread."""
    queries, boosts = [f"{i} 400 20" for i in range(20)], {"site3": 1_000_000, "site4": -0.1}
    read = check_batch("one large boost", 16, queries, 10, 2, 10, boosts=boosts)
    assert read < 16 * 20 * 400 / 4


def check_boost_for_every_website():
    rng = random.Random(0)
    boosts = {f"site{i}": rng.uniform(-300, 300) for i in range(100_000)}
    check_batch("100,000 boosts", 10, ["0 6000 100000 mirrored"], 10_000, 2, 200, boosts=boosts)


def check_cost_of_full_websites():
    """Thousands of favored websites that are full cost little more than ranking without them."""
    def cpu_for(title, boosts):
        before = resource.getrusage(resource.RUSAGE_CHILDREN)
        check_batch(title, 100, ["0 2000 5000"], 5000, 1, 20, boosts=boosts)
        after = resource.getrusage(resource.RUSAGE_CHILDREN)
        return after.ru_utime + after.ru_stime - before.ru_utime - before.ru_stime

    plain = cpu_for("5,000 full websites", None)
    boosted = cpu_for("all of them favored", {f"site{i}": 1 + i / 5000 for i in range(5000)})
    assert boosted < 10 * plain, (boosted, plain)


check_large_boost()
check_boost_for_every_website()
check_cost_of_full_websites()
finished.set()
