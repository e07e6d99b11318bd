"""What the scripts share: writing a model, and running the built program, $PROGRAM, on it."""
import os
import re
import resource
import subprocess
from pathlib import Path

MODEL = "model.txt"


def layers(size, symbol_at):
    """A model's text. `symbol_at` takes a cube's column, row and layer, and row 0 is the back."""
    row = lambda y, z: "".join(symbol_at((x, y, z)) for x in range(size[0])) + "\n"
    return "\n".join("".join(row(y, z) for y in range(size[1])) for z in range(size[2]))


def save_model(text):
    Path(MODEL).write_text(text)


def run_program(arguments, timeout=None, processor_seconds=None):
    """`timeout` is by the clock, and raises an error. `processor_seconds` ends the run by a signal."""
    limit = lambda: resource.setrlimit(resource.RLIMIT_CPU, (processor_seconds, processor_seconds))
    command, prepare = [os.environ["PROGRAM"], *arguments], limit if processor_seconds else None
    return subprocess.run(command, capture_output=True, text=True, timeout=timeout, preexec_fn=prepare)


def piece_count(run):
    """The number of pieces in a run's plan. It has to have one."""
    assert run.returncode == 0, run.stderr
    return int(re.search(r"Plan: +([\d,]+)", run.stdout)[1].replace(",", ""))
