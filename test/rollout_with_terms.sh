#!/bin/sh
# Plans 20 regions and 5,000 sites, with terms on four parts.
exec "$(dirname "$0")/large_rollout.py" 20 5000 4 365 4 0
