# siting

A Stet package that chooses which depots, mirrors or meeting points to open, so that opening costs and service costs together are low.
