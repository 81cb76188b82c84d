# shrimp_groups

A library, for programs in Rust, that finds the size groups in a sample of shrimp weights.
