#!/usr/bin/env python3
"""Runs test/every_limit.py with 1,000 strangers who have 20 sessions each: at 64M with no queue,
and at 72M with the longest. It takes several minutes. After `stet build`, run it as
slow/many_sessions.py."""
import os, subprocess, tempfile
from pathlib import Path

project = Path(__file__).resolve().parent.parent
os.environ.setdefault("PROGRAM", str(project / "tmp/main"))
os.environ.setdefault("PORT", "8094")
for megabytes, queued in [("64", "0"), ("72", "4996")]:
    with tempfile.TemporaryDirectory() as folder:
        subprocess.run([project / "test/every_limit.py", megabytes, queued, "20"], cwd=folder, check=True)
