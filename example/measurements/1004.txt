Serial: 1004
Model: K2
Corrected: yes
20 -0.2 10
1000 0.5 0
20000 1.4 -30
