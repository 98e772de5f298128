#!/bin/sh
# Takes a role from 30,000 smaller elevations, which takes longer than from fewer large ones.
exec "$(dirname "$0")/many_holders.py" 300 100 19 60 204
