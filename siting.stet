// Chooses which sites to open, so that opening costs and service costs together are low.

pub module
