#!/usr/bin/env python3
"""Runs README.md's first job, and expects it to print just what README.md says."""
from harness import readme_blocks, run_commands, running_server

_starting_the_server, commands, expected = readme_blocks("## Running a job")

with running_server():
    printed = run_commands(commands)
    assert printed == expected, printed
