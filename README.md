# Whose Reply Is This

A relay that shares a few lines to an old host whose replies carry no identifiers. SPEC.md describes it.
