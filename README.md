# Using Up the Old Model

An HTTP service that chooses when each rollout region should switch to new equipment, so that little old stock is stranded. It keeps its data in Postgres.
