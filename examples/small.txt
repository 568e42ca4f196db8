# Round trips in milliseconds, with a row and a column for each node.
node paris    0  85  15  75
node boston  85   0  95  20
node ann     15  95   0  90
node bob     75  20  90   0

mirrors paris boston
