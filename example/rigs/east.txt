Rig: East
10 0.0
1000 0.0
10000 0.4
25000 1.0
