#!/usr/bin/env -S python3 -B
"""Runs README.md's own commands to start the server, take a backup and restore it."""
import json
import os
import pathlib
import subprocess
import tempfile

README = (pathlib.Path(__file__).resolve().parent.parent / "README.md").read_text()


def commands_after(words):
    """Returns the first block of code that follows these words."""
    paragraphs = README[README.index(words):].split("\n\n")
    block = next(it for it in paragraphs if it.startswith("    "))
    return block.replace("stet build", "").replace("8080", os.environ["PORT"])


def post(value, time):
    samples = [{"metric": "cpu", "time": time, "value": value, "labels": {"host": "a"}}]
    return f"api $WRITE /samples --json '{json.dumps({'samples': samples})}' >> replies; echo >> replies"


FIRST, LATER = "2027-01-01T00:00:00Z", "2027-01-01T00:01:00Z"
QUERY = {"select": {"metric": "cpu", "aggregate": "sum"}, "start": FIRST, "end": LATER, "step_seconds": 60}
ASK = f"api $READ /query --json '{json.dumps(QUERY)}' >> replies; echo >> replies"

HARMS = [
    "rm -r data",
    "kill -9 $SERVER; wait $SERVER || true; rm -r data",
    "kill -9 $SERVER; wait $SERVER || true; truncate -s 100 data/state.[01]",
]

for harm in HARMS:
    script = [
        "trap 'kill -9 $SERVER; wait' EXIT",
        commands_after("## Running it"),
        commands_after("`ADMIN_TOKEN` is required"),
        post(20, FIRST),
        commands_after("**To take a backup,**"),
        post(30, LATER),
        harm,
        commands_after("**To restore one,**"),
        ASK,
        post(40, LATER),
        ASK,
    ]
    with tempfile.TemporaryDirectory() as folder:
        home = pathlib.Path(folder)
        (home / "tmp").mkdir()
        (home / "tmp/main").symlink_to(os.path.abspath(os.environ["PROGRAM"]))
        environment = {"PATH": os.environ["PATH"], "PORT": os.environ["PORT"]}
        subprocess.run(["bash", "-ec", "\n".join(script)], cwd=home, env=environment, check=True)
        replies = [json.loads(line) for line in (home / "replies").read_text().splitlines()]

    first, later, restored, again, at_end = replies
    assert first == later == again == {"recorded": 1, "refused": []}, replies
    assert [(it["value"], it["live"]) for it in restored["groups"][0]["points"]] == [(20, 1), (20, 1)]
    assert [(it["value"], it["live"]) for it in at_end["groups"][0]["points"]] == [(20, 1), (40, 1)]
