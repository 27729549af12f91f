#!/bin/sh
# Plans the largest rollout that the quotas allow, without terms, then with them on every part that
# can be ordered, and then with an earliest changeover in every region too. That takes about twenty
# minutes. PROGRAM is the built program's whole path, PORT is a free port, and DATABASE_URL names an
# empty database.
set -e
script=$(cd "$(dirname "$0")/.." && pwd)/test/large_rollout.py
cd "$(mktemp -d)"
exec "$script" --regions 100 --sites 20000 --set-lines 20 --parts-with-terms 57 --dated-regions 100
