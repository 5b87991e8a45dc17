#!/bin/sh
# Holds the largest vote with top-ups on, and a minimum that a few of its projects miss.
exec python3 "$(dirname "$0")/largest_vote.py" 10500
