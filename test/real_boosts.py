#!/usr/bin/env python3
"""Runs the built program with site_boosts, for real floats, size and speed."""
import random

from rig import check_batch, draw_shards, numbered_queries


def check_large_boost():
    """Once the favored website is full, the rest of each shard is left unread."""
    queries, boosts = numbered_queries(20), {"site3": 1_000_000, "site4": -0.1}
    shards = draw_shards(16, size=400, site_count=20, queries=queries)
    batch = check_batch("one large boost", shards, queries, page_size=10, site_boosts=boosts)
    assert batch.hits_read < 16 * 20 * 400 / 4


def check_boost_for_every_website():
    rng = random.Random(0)
    boosts = {f"site{i}": rng.uniform(-300, 300) for i in range(100_000)}
    shards = draw_shards(10, size=6000, site_count=100_000, shape="mirrored")
    check_batch("100,000 boosts", shards, top=10_000, page_size=200, site_boosts=boosts)


def check_cost_of_full_websites():
    """Thousands of favored websites that are full cost little more than ranking without them."""
    shards = draw_shards(100, size=2000, site_count=5000)
    boosts = {f"site{i}": 1 + i / 5000 for i in range(5000)}
    plain = check_batch("5,000 full websites", shards, top=5000, per_site=1)
    boosted = check_batch("all of them favored", shards, top=5000, per_site=1, site_boosts=boosts)
    assert boosted.cpu < 10 * plain.cpu, (boosted.cpu, plain.cpu)


check_large_boost()
check_boost_for_every_website()
check_cost_of_full_websites()
