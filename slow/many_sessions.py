#!/usr/bin/env python3
"""Runs test/every_limit.py with 1,000 strangers who have 20 sessions each: at 64M with no queue,
and at 72M with the longest. It takes several minutes. After `stet build`, run it as
slow/many_sessions.py."""
import sys
from pathlib import Path

sys.path.insert(0, str(Path(__file__).resolve().parent.parent / "test"))
import every_limit
from harness import by_hand

for memory, queued in [("64M", 0), ("72M", 4996)]:
    with by_hand(port=8094):
        every_limit.check(memory, queued, sessions_each=20)
