"""Runs README.md's commands against the built program. It isn't a test itself."""
import os
import pathlib
import re
import subprocess
import tempfile

README = (pathlib.Path(__file__).resolve().parent.parent / "README.md").read_text()


def examples_after(words):
    """Returns each block of commands that follows these words, with the answer that's shown for it, or ""."""
    text = README[README.index(words):]
    found = re.findall(r"```sh\n(.*?)```\n(?:```json\n(.*?)```)?", text, re.DOTALL)
    return [(commands.replace("stet build", "").replace("8080", os.environ["PORT"]), answer)
            for commands, answer in found]


def commands_after(words):
    """Returns just the first of those blocks."""
    return examples_after(words)[0][0]


def run_in_shell(blocks):
    """Runs them in order in an empty folder, and returns what each printed. One has to start the server."""
    script = ["trap 'kill -9 $SERVER; wait' EXIT"]
    script += [f"{{\n{block}\n}} > printed.{number}" for number, block in enumerate(blocks)]
    with tempfile.TemporaryDirectory() as folder:
        home = pathlib.Path(folder)
        (home / "tmp").mkdir()
        (home / "tmp/main").symlink_to(os.path.abspath(os.environ["PROGRAM"]))
        environment = {"PATH": os.environ["PATH"], "PORT": os.environ["PORT"]}
        subprocess.run(["bash", "-ec", "\n".join(script)], cwd=home, env=environment, check=True)
        return [(home / f"printed.{number}").read_text() for number in range(len(blocks))]
