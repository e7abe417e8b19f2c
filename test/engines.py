"""Helpers for the scripts that write an engine, have Go run it, and audit it."""
import os
import subprocess


def write(path, text):
    os.makedirs(os.path.dirname(path) or ".", exist_ok=True)
    with open(path, "w") as file:
        file.write(text)


def build():
    """Builds each folder's program, as bin/FOLDER."""
    write("go.mod", "module engines\n\ngo 1.23\n")
    # The cache is in this folder, since the script may have no home to write in.
    settings = {**os.environ, "GOCACHE": os.path.abspath(".go-cache"), "GOTOOLCHAIN": "local"}
    # stet makes this folder the temporary one, and Go ignores a go.mod that's directly in that.
    settings["TMPDIR"] = os.path.abspath(".go-tmp")
    os.makedirs(settings["TMPDIR"], exist_ok=True)
    subprocess.run(["go", "build", "-buildvcs=false", "-o", "bin/", "./..."], env=settings, check=True)


def audit(folder, *sources, table="ops.table"):
    """Returns the exit code and the report."""
    run = subprocess.run([os.environ["PROGRAM"], table, *sources], cwd=folder, stdout=subprocess.PIPE, text=True)
    return run.returncode, run.stdout
