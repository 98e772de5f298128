#!/bin/sh
# Runs test/largest.py with full daily quotas, and enough elevations to fill the report on missing
# roles. It takes about four minutes. Start it in an empty folder, with PROGRAM and PORT set.
set -e
"$(dirname "$0")/../test/largest.py" 1000
