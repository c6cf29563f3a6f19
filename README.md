# Team Dashboard Layout

An HTTP service that merges rearrangements of a shared dashboard.
