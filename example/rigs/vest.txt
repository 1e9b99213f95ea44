Målestand: Vest
10;-1,5;0
1000;-1,5;0
25000;-2,0;-6
