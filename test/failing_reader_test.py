#!/usr/bin/env -S python3 -B
"""Runs a copy of the built program, $PROGRAM, whose old reader has been made to fail."""

import os
import pathlib
import shutil

import harness

GIVEN = ["contacts", "notes"]
REFUSAL = "contact-notes: nothing was exported: the old reader "

built = pathlib.Path(os.environ["PROGRAM"])
pathlib.Path("copy").mkdir()
program = pathlib.Path(shutil.copy(built, "copy")).resolve()
shutil.copytree(f"{built}.foreign", f"{program}.foreign", symlinks=True)
[module] = pathlib.Path("copy").rglob("contact_store.py")
for compiled in list(module.parent.rglob("contact_store*.pyc")):
    compiled.unlink()
source = module.read_text()

work = pathlib.Path("work")
work.mkdir()
harness.write_sample(work)


def run_with(addition, *options):
    """Adds code to the old module. Returns the exit code, the last error and the files left."""
    module.unlink()
    module.write_text(f"{source}\nimport os\n{addition}\n")
    result = harness.run("export", *options, folder=work, program=program)
    return result.returncode, result.stderr.splitlines()[-1:], sorted(os.listdir(work))


for body, problem in [
    ("raise ValueError('bad slot')", 'failed with "ValueError: bad slot"'),
    ("os._exit(0)", "crashed"),
    ("os.abort()", "crashed"),
    ("return Contact(7)", "crashed"),  # This doesn't fit the port's type.
]:
    outcome = run_with(f"def read(self, slot): {body}\nContactStore.read = read")
    assert outcome == (3, [REFUSAL + problem], GIVEN), (body, outcome)

# Only a repair asks which slots are live, so these fail once the given files have been confirmed.
for body, problem in [
    ("raise ValueError('bad file')", 'failed with "ValueError: bad file"'),
    ("os.abort()", "crashed"),
    ("return [0, 1, 2, 3]", "reads slot 2 differently"),
]:
    outcome = run_with(f"def slots(self): {body}\nContactStore.live_slots = slots", "--repair")
    assert outcome == (3, [f"{REFUSAL}{problem} in the repaired files"], GIVEN), (body, outcome)

# The reader starts before main does, so it's the runtime that reports this, with its own code.
exit_code, [error], files = run_with("raise ImportError")
assert (exit_code, files) == (2, GIVEN) and "can't start" in error, (exit_code, error, files)

# The copy works when its reader does.
outcome = run_with("")
assert outcome == (1, [], ["contacts", "export", "notes"]), outcome
