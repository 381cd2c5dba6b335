# A frame's number, and what its tasks took. Anything that's left out took its budget.
0 sense=1.9ms pid=3.75ms display=2.6ms
3 log=21ms  # The memory card stalled.
9
