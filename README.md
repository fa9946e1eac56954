# locktable

A lock table for nested resources. SPEC.md says what it has to do.
