#!/bin/sh
# Plans 20 regions and 5,000 sites, with terms on four parts.
exec "$(dirname "$0")/large_rollout.py" --regions 20 --sites 5000 --days 365 --parts-with-terms 4
