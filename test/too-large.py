#!/usr/bin/env python3
"""An input of more than 250,000,000 bytes is refused."""
import os
import subprocess
from pathlib import Path

DESIGN = Path(__file__).parent.parent / "examples" / "parlor.design"

Path("huge").touch()
os.truncate("huge", 200 * 10**9)
for args in [["tune", "huge"], ["play", DESIGN, "huge", "-o", "old.wav"]]:
    ran = subprocess.run([os.environ["PROGRAM"], *args], capture_output=True)
    assert ran.returncode == 1 and b"too large" in ran.stderr, ran
