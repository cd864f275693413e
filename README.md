# Cut drawing order intake

An HTTP service that takes a sheet metal shop's orders of flat drawings. SPEC.md describes it.
