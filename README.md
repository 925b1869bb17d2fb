# Old compilers for finding regressions

An HTTP archive of compiler builds, written in Stet. SPEC.md says what it's for.
