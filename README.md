# Who Took My B

A TCP game in which players share one typesetting machine with too few letters. SPEC.md describes it.
