#!/bin/sh
# Plans the largest rollout that the quotas allow, which takes a few minutes. PROGRAM is the built
# program's whole path, PORT is a free port, and DATABASE_URL names an empty database.
set -e
script=$(cd "$(dirname "$0")/.." && pwd)/test/large_rollout.py
cd "$(mktemp -d)"
exec "$script" 100 20000 20 730
