# One Visit, Many Windows

An HTTP service that replaces a town hall's stamped routing slip. SPEC.md describes it.
