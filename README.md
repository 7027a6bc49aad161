# treestream
A Stet package that sends a tree before its slowest branches are ready: an outline first, and then
fill-ins.
