#!/usr/bin/env python3
# Checks what the built program, $PROGRAM, prints and exits with for a missing file, a wrong command
# and --help.
from helpers.program import clink

assert b"no such file or folder" in clink("show", "missing", code=1).stderr
clink("hum", code=2)
assert b"usage" in clink("--help").stdout
