"""Runs the built program, $PROGRAM, for the Python tests.

Import this before anything from legacy/, since it puts that folder on the path.
"""

import dataclasses
import json
import os
import pathlib
import subprocess
import sys
import tempfile

LEGACY = pathlib.Path(__file__).resolve().parent.parent / "legacy"
sys.path.insert(0, str(LEGACY))


def write_sample(folder="."):
    """Writes README.md's sample there, as `contacts` and `notes`."""
    command = [sys.executable, "-B", LEGACY / "make_sample.py", "contacts", "notes"]
    subprocess.run(command, cwd=folder, check=True)


def run(out, *options, folder=".", program=None, timeout=60):
    """Runs on the files `contacts` and `notes` in `folder`, with no umask to keep things private."""
    command = [program or os.environ["PROGRAM"], "contacts", "notes", "--out", out, *options]
    return subprocess.run(command, cwd=folder, capture_output=True, text=True, timeout=timeout, umask=0)


@dataclasses.dataclass
class Export:
    exit_code: int
    stdout: str
    stderr: str
    files: dict = dataclasses.field(repr=False)  # the bytes of each file, by its name
    json: dict = dataclasses.field(repr=False)  # what each JSON file has, by its name less ".json"


def export(pair, *options, timeout=60):
    """Exports the bytes of two files to a new folder, and checks that the two weren't changed."""
    with tempfile.TemporaryDirectory(dir=".") as name:
        folder = pathlib.Path(name)
        given = [folder / "contacts", folder / "notes"]
        for path, contents in zip(given, pair):
            path.write_bytes(contents)
        result = run("export", *options, folder=folder, timeout=timeout)
        assert tuple(path.read_bytes() for path in given) == pair, "a given file was changed"
        saved = {file: file.read_bytes() for file in folder.glob("export/*")}

    files = {file.name: contents for file, contents in saved.items()}
    parsed = {file.stem: json.loads(saved[file]) for file in saved if file.suffix == ".json"}
    return Export(result.returncode, result.stdout, result.stderr, files, parsed)
