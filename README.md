# sumtree
A flat tree of checksums that verifies any range of a huge file on demand, and stays current through writes, appends and truncation.
