x,y,z,rock,metal
1,1,1,basalt,0
2,1,1,basalt,0
3,1,1,basalt,0
4,1,1,basalt,0
1,2,1,basalt,0
2,2,1,basalt,0
3,2,1,basalt,0
4,2,1,basalt,0
1,1,2,basalt,0
2,1,2,basalt,0
3,1,2,basalt,0
4,1,2,basalt,0
1,2,2,basalt,0
2,2,2,basalt,0
3,2,2,basalt,0
4,2,2,basalt,0
1,1,3,basalt,10
2,1,3,skarn,96
3,1,3,skarn,100
4,1,3,skarn,120
1,2,3,basalt,14
2,2,3,skarn,99
3,2,3,skarn,110
4,2,3,skarn,115
1,1,4,basalt,12
2,1,4,skarn,180
3,1,4,skarn,300
1,2,4,basalt,12
2,2,4,skarn,190
