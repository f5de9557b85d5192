
1678206421 19283 34 2 4845
