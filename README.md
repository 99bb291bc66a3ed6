# Honeymoon Deposits and Deadlines

A travel planner's HTTP service, on Postgres. SPEC.md says what it's for.
