IJK,XC,YC,ZC,AU,SG,LITH
1,451205,7012405,347.5,0.45,3.1,skarn
2,451215,7012405,347.5,1.2,3.1,skarn
3,451225,7012405,347.5,1.301,3.10,skarn
4,451235,7012405,347.5,-99,3.1,skarn
5,451205,7012415,347.5,0.4,3.1,skarn
6,451215,7012415,347.5,0.5,2.2,oxide
7,451225,7012415,347.5,0,3.1,skarn
8,451235.000000,7012415,347.5,,3.1,skarn
9,451205,7012405,352.5,0.55,2.2,oxide
10,451215,7012405,352.5,0.620000,2.2,oxide
11,451225,7012405,352.5,0.499,2.2,oxide
12,451235,7012405,352.5,-99.0,3.1,skarn
13,451235,7012415,352.5,-1,3.1,skarn
