# Build News for Suspects

A broker that sends a test's failure to the squads whose changes could have caused it.
