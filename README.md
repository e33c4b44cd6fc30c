# Ahead of the Egg

Walk through a huge breakfast machine while it runs, repairing each link just before the chain reaction arrives.
