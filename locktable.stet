// A lock table for nested resources.

pub module
