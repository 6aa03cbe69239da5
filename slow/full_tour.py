#!/usr/bin/env python3
"""test/largest.py, with all nights but one settled and every reprint ordered. On four cores it takes
about 20 minutes, mostly in its 1,000 receipts and 498 reopenings, which take up to 1.5 s each. The
slowest requests are a forecast, a plan and a count of the van, at about 3 s.
Like the scripts in test/, it needs PROGRAM, PORT and an empty database in DATABASE_URL."""
import sys
from pathlib import Path

sys.path.insert(0, str(Path(__file__).resolve().parent.parent / "test"))

from largest import REPRINTS, STOPS, run, surplus
from service import Server

with Server():
    run(nights=STOPS - 1, reprints=REPRINTS)
    surplus(REPRINTS)
