# Dating layers by pottery

An HTTP service for one excavation, which keeps its data in Postgres. SPEC.md says what it's for.
