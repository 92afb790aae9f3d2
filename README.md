# Mixing Scene Recall Store

An HTTP service on Postgres that stores a mixing console's snapshots, and recalls them with a scope
and safe channels.
