Serienummer: 1002
Model: K1
Målestand: Vest
20;-2,1;11
200;-1,4;1
2000;-1,4;-3
20000;-0,7;-33
