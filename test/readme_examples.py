#!/usr/bin/env -S python3 -B
"""Runs all of README.md's examples in order on a fresh store, and expects the answers that it shows."""
import json

from readme import examples_after, run_in_shell

examples = examples_after("## Running it")
printed = run_in_shell([commands for commands, _ in examples])
for (commands, answer), output in zip(examples, printed):
    if answer:
        assert json.loads(output) == json.loads(answer), f"{commands}printed {output}"
    else:
        assert "/query" not in commands, f"no answer is shown for {commands}"
        assert '"error"' not in output and '"reason"' not in output, f"{commands}printed {output}"
