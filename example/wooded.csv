distance_m,ground_m,trees_m,name,keep_m
0,232,0,,
500,226,6,,
1000,221,8,,
1500,219,8,,
2000,224,12,,
2500,231,14,,
3000,236,30,teak plantation,
3500,229,12,,
4000,220,3,,
4500,214,3,,
5000,208,10,,
5500,203,0,river,
6000,207,18,school,18
6500,213,9,,
7000,218,9,,
7500,224,4,,
8000,231,4,,
8500,241,0,granite outcrop,
9000,228,5,,
9500,221,42,iroko tree,30
10000,217,11,,
10500,214,11,,
11000,216,3,,
11500,220,3,,
12000,225,0,,
