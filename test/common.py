"""What the scripts share. It has no #! line, so it isn't run as one."""
from pathlib import Path

EXAMPLES = Path(__file__).parent.parent / "examples"
DESIGN = EXAMPLES / "parlor.design"
NAMES = "C C# D D# E F F# G G# A A# B".split()

# From C2 to C7.
KEYS = [f"{NAMES[key % 12]}{key // 12 + 2}" for key in range(61)]
