# Chilled mirror hygrometer

Runs a simulated hygrometer through a made-up weather history. SPEC.md describes it.
