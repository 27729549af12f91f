#!/bin/sh
# Plans 20 regions and 5,000 sites, with an earliest changeover in each region.
exec "$(dirname "$0")/large_rollout.py" 20 5000 4 365 0 20
