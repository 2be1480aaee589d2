#!/usr/bin/env python3
"""The server won't start without an administrator's token that's hard to guess."""
import os
import subprocess

unset = {name: value for name, value in os.environ.items() if name != "ADMIN_TOKEN"}
for settings, complaint in [
    (unset, "ADMIN_TOKEN: it isn't set"),
    (dict(unset, ADMIN_TOKEN="x" * 15), "ADMIN_TOKEN: it's under 16 bytes, so it could be guessed"),
]:
    ended = subprocess.run([os.environ["PROGRAM"]], env=settings, capture_output=True, text=True, timeout=60)
    assert ended.returncode == 2 and complaint in ended.stderr, (ended.returncode, ended.stderr)
