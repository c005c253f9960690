"""Runs a command, and saves its processor time and its peak memory in a file.

    python3 meter.py FILE LIMIT COMMAND...

The command is killed after LIMIT seconds of processor time, unless that's "none".

This is a small process of its own because a child's peak memory starts at its parent's. A script
that holds a large world would otherwise measure itself.
"""
import pathlib
import resource
import subprocess
import sys

path, limit, *command = sys.argv[1:]
if limit != "none":
    resource.setrlimit(resource.RLIMIT_CPU, (int(limit), int(limit)))
exit_code = subprocess.run(command).returncode
usage = resource.getrusage(resource.RUSAGE_CHILDREN)
pathlib.Path(path).write_text(f"{usage.ru_utime} {usage.ru_maxrss}")
sys.exit(exit_code)
