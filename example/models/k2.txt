Model: K2
Følsomhed: 3 dB
40;1000;1,5;20
1000;16000;1;15
