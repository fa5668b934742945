#!/usr/bin/env python3
"""Runs README.md's examples in order, as a newcomer would, and checks what each reply says."""
import json, os, re, shutil, subprocess, sys
from pathlib import Path
from harness import Server

if not shutil.which("curl"):
    Path(os.environ["SKIP_FILE"]).write_text("the examples need curl")
    sys.exit()

readme = (Path(__file__).resolve().parent.parent / "README.md").read_text()
examples = "".join(re.findall(r"```sh\n(.*?)```", readme, re.DOTALL))
with Server(CAPACITY="1GB", ADMIN_PASSWORD="a long password"):
    output = subprocess.check_output(["sh", "-ec", examples.replace(":8080", ":" + os.environ["PORT"])])

replies = [json.loads(line) for line in output.splitlines() if line]
receipt, storage, finished, collected, delays, extended, admitted, taken_back = replies
assert receipt["bytes"] == storage["stored"] == 1_000_000
assert (finished["status"], collected["status"]) == ("finished", "collected")
assert [scan["id"] for scan in delays["scans"]] == [extended["id"]]
assert (extended["status"], extended["queue_position"]) == ("waiting", 1)
assert (admitted["status"], admitted["start"]) == ("admitted", delays["scans"][0]["start"])
assert taken_back["status"] == "finished"
