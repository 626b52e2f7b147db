// Divides a supply among claims that add up to more than there is.

pub module
