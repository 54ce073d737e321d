// Pairs each item with its counterpart from an earlier period.

pub module
