#!/usr/bin/env python3
# Runs the example in README.md with the built program, $PROGRAM, and checks that each command after
# a "$ " prints just the lines below it.
import os
import pathlib
import re
import shlex
import subprocess
import sys

PROJECT = pathlib.Path(__file__).resolve().parent.parent
PORT = os.environ["PORT"]

readme = (PROJECT / "README.md").read_text().replace("127.0.0.1:8750", f"127.0.0.1:{PORT}")
examples = re.findall(r"^    \$ (.*)\n((?:    (?!\$ ).*\n)*)", readme, re.MULTILINE)
assert any("--dry-run" in command for command, _ in examples)

stand_in = subprocess.Popen([sys.executable, PROJECT / "example/stand_in.py", PORT], stdout=subprocess.PIPE)
try:
    stand_in.stdout.readline()  # It's listening once it has said where.
    settings = dict(os.environ)
    for command, shown in examples:
        program, *arguments = shlex.split(command)
        if program == "export":
            settings.update(argument.split("=", 1) for argument in arguments)
            continue

        if program == "out/late-sync":
            program = os.environ["PROGRAM"]
        run = subprocess.run([program, *arguments], cwd=PROJECT, env=settings, capture_output=True, text=True, timeout=60)
        assert (run.returncode, run.stderr) == (0, ""), (command, run.returncode, run.stderr)
        assert run.stdout == re.sub(r"^    ", "", shown, flags=re.MULTILINE), (command, run.stdout)
finally:
    stand_in.terminate()
    stand_in.wait()
