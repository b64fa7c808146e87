x,y,z,rock,metal
0,0,0,basalt,0
1,0,0,basalt,1
2,0,0,basalt,3
3,0,0,basalt,7
4,0,0,basalt,7
5,0,0,basalt,3
6,0,0,basalt,1
7,0,0,basalt,0
8,0,0,limestone,0
9,0,0,limestone,0
10,0,0,limestone,0
11,0,0,limestone,0
0,1,0,basalt,0
1,1,0,basalt,2
2,1,0,basalt,10
3,1,0,basalt,17
4,1,0,basalt,17
5,1,0,basalt,15
6,1,0,basalt,4
7,1,0,limestone,0
8,1,0,limestone,0
9,1,0,limestone,0
10,1,0,limestone,0
11,1,0,limestone,0
0,2,0,basalt,5
1,2,0,basalt,34
2,2,0,basalt,97
3,2,0,basalt,177
4,2,0,basalt,127
5,2,0,basalt,93
6,2,0,basalt,31
7,2,0,limestone,10
8,2,0,limestone,1
9,2,0,limestone,0
10,2,0,limestone,0
11,2,0,limestone,0
0,3,0,basalt,6
1,3,0,basalt,27
2,3,0,basalt,93
3,3,0,basalt,169
4,3,0,basalt,176
5,3,0,basalt,105
6,3,0,basalt,40
7,3,0,limestone,9
8,3,0,limestone,1
9,3,0,limestone,0
10,3,0,limestone,0
11,3,0,limestone,0
0,4,0,basalt,12
1,4,0,basalt,60
2,4,0,basalt,156
3,4,0,skarn,377
4,4,0,skarn,346
5,4,0,basalt,213
6,4,0,limestone,76
7,4,0,limestone,15
8,4,0,limestone,2
9,4,0,limestone,0
10,4,0,limestone,0
11,4,0,limestone,0
0,5,0,basalt,25
1,5,0,basalt,91
2,5,0,skarn,208
3,5,0,skarn,552
4,5,0,skarn,602
5,5,0,skarn,274
6,5,0,limestone,136
7,5,0,limestone,28
8,5,0,limestone,4
9,5,0,limestone,0
10,5,0,limestone,0
11,5,0,limestone,0
0,6,0,basalt,8
1,6,0,basalt,38
2,6,0,basalt,110
3,6,0,skarn,243
4,6,0,skarn,265
5,6,0,basalt,184
6,6,0,limestone,39
7,6,0,limestone,8
8,6,0,limestone,1
9,6,0,limestone,0
10,6,0,limestone,0
11,6,0,limestone,0
0,7,0,basalt,11
1,7,0,basalt,38
2,7,0,basalt,128
3,7,0,skarn,211
4,7,0,skarn,214
5,7,0,limestone,112
6,7,0,limestone,67
7,7,0,limestone,14
8,7,0,limestone,2
9,7,0,limestone,0
10,7,0,limestone,0
11,7,0,limestone,0
0,8,0,basalt,4
1,8,0,basalt,17
2,8,0,basalt,61
3,8,0,basalt,80
4,8,0,basalt,103
5,8,0,limestone,51
6,8,0,limestone,24
7,8,0,limestone,6
8,8,0,limestone,0
9,8,0,limestone,0
10,8,0,limestone,0
11,8,0,limestone,0
0,9,0,basalt,0
1,9,0,basalt,3
2,9,0,basalt,11
3,9,0,basalt,23
4,9,0,limestone,13
5,9,0,limestone,8
6,9,0,limestone,3
7,9,0,limestone,0
8,9,0,limestone,0
9,9,0,limestone,0
10,9,0,limestone,0
11,9,0,limestone,0
0,0,1,basalt,0
1,0,1,basalt,0
2,0,1,basalt,2
3,0,1,basalt,6
4,0,1,basalt,9
5,0,1,basalt,6
6,0,1,basalt,3
7,0,1,basalt,0
8,0,1,limestone,0
9,0,1,limestone,0
10,0,1,limestone,0
11,0,1,limestone,0
0,1,1,basalt,0
1,1,1,basalt,3
2,1,1,basalt,16
3,1,1,basalt,47
4,1,1,basalt,58
5,1,1,basalt,39
6,1,1,basalt,27
7,1,1,limestone,7
8,1,1,limestone,0
9,1,1,limestone,0
10,1,1,limestone,0
11,1,1,limestone,0
0,2,1,basalt,3
1,2,1,basalt,18
2,2,1,basalt,99
3,2,1,basalt,155
4,2,1,skarn,179
5,2,1,basalt,220
6,2,1,basalt,83
7,2,1,limestone,20
8,2,1,limestone,6
9,2,1,limestone,0
10,2,1,limestone,0
11,2,1,limestone,0
0,3,1,basalt,3
1,3,1,basalt,20
2,3,1,basalt,73
3,3,1,basalt,248
4,3,1,skarn,261
5,3,1,skarn,220
6,3,1,basalt,91
7,3,1,limestone,34
8,3,1,limestone,4
9,3,1,limestone,0
10,3,1,limestone,0
11,3,1,limestone,0
0,4,1,basalt,15
1,4,1,basalt,71
2,4,1,skarn,202
3,4,1,skarn,693
4,4,1,skarn,723
5,4,1,skarn,682
6,4,1,skarn,301
7,4,1,limestone,98
8,4,1,limestone,12
9,4,1,limestone,1
10,4,1,limestone,0
11,4,1,limestone,0
0,5,1,basalt,11
1,5,1,basalt,61
2,5,1,skarn,300
3,5,1,skarn,703
4,5,1,skarn,679
5,5,1,skarn,787
6,5,1,skarn,461
7,5,1,limestone,99
8,5,1,limestone,15
9,5,1,limestone,1
10,5,1,limestone,0
11,5,1,limestone,0
0,6,1,basalt,5
1,6,1,basalt,39
2,6,1,basalt,190
3,6,1,skarn,375
4,6,1,skarn,580
5,6,1,skarn,436
6,6,1,limestone,184
7,6,1,limestone,44
8,6,1,limestone,8
9,6,1,limestone,0
10,6,1,limestone,0
11,6,1,limestone,0
0,7,1,basalt,8
1,7,1,basalt,56
2,7,1,basalt,208
3,7,1,skarn,498
4,7,1,skarn,479
5,7,1,skarn,446
6,7,1,limestone,216
7,7,1,limestone,59
8,7,1,limestone,13
9,7,1,limestone,1
10,7,1,limestone,0
11,7,1,limestone,0
0,8,1,basalt,2
1,8,1,basalt,10
2,8,1,basalt,55
3,8,1,basalt,99
4,8,1,basalt,128
5,8,1,limestone,142
6,8,1,limestone,52
7,8,1,limestone,11
8,8,1,limestone,3
9,8,1,limestone,0
10,8,1,limestone,0
11,8,1,limestone,0
0,9,1,basalt,0
1,9,1,basalt,4
2,9,1,basalt,12
3,9,1,basalt,41
4,9,1,limestone,53
5,9,1,limestone,32
6,9,1,limestone,18
7,9,1,limestone,4
8,9,1,limestone,0
9,9,1,limestone,0
10,9,1,limestone,0
11,9,1,limestone,0
0,0,2,basalt,0
1,0,2,basalt,0
2,0,2,basalt,1
3,0,2,basalt,5
4,0,2,basalt,11
5,0,2,basalt,12
6,0,2,basalt,5
7,0,2,basalt,1
8,0,2,limestone,0
9,0,2,limestone,0
10,0,2,limestone,0
11,0,2,limestone,0
0,1,2,basalt,0
1,1,2,basalt,4
2,1,2,basalt,24
3,1,2,basalt,79
4,1,2,basalt,109
5,1,2,basalt,164
6,1,2,basalt,61
7,1,2,limestone,29
8,1,2,limestone,6
9,1,2,limestone,0
10,1,2,limestone,0
11,1,2,limestone,0
0,2,2,basalt,1
1,2,2,basalt,9
2,2,2,basalt,44
3,2,2,basalt,179
4,2,2,skarn,247
5,2,2,skarn,246
6,2,2,basalt,193
7,2,2,limestone,67
8,2,2,limestone,15
9,2,2,limestone,1
10,2,2,limestone,0
11,2,2,limestone,0
0,3,2,basalt,1
1,3,2,basalt,17
2,3,2,basalt,84
3,3,2,skarn,230
4,3,2,skarn,536
5,3,2,skarn,507
6,3,2,skarn,336
7,3,2,limestone,110
8,3,2,limestone,23
9,3,2,limestone,3
10,3,2,limestone,0
11,3,2,limestone,0
0,4,2,basalt,8
1,4,2,basalt,96
2,4,2,skarn,280
3,4,2,skarn,866
4,4,2,porphyry,1178
5,4,2,porphyry,1234
6,4,2,skarn,773
7,4,2,skarn,333
8,4,2,limestone,79
9,4,2,limestone,12
10,4,2,limestone,0
11,4,2,limestone,0
0,5,2,basalt,4
1,5,2,basalt,30
2,5,2,basalt,204
3,5,2,skarn,564
4,5,2,porphyry,1032
5,5,2,porphyry,826
6,5,2,skarn,832
7,5,2,limestone,180
8,5,2,limestone,36
9,5,2,limestone,5
10,5,2,limestone,0
11,5,2,limestone,0
0,6,2,basalt,6
1,6,2,basalt,39
2,6,2,basalt,172
3,6,2,skarn,600
4,6,2,porphyry,998
5,6,2,porphyry,1233
6,6,2,skarn,626
7,6,2,limestone,219
8,6,2,limestone,33
9,6,2,limestone,5
10,6,2,limestone,0
11,6,2,limestone,0
0,7,2,basalt,3
1,7,2,basalt,38
2,7,2,basalt,137
3,7,2,skarn,441
4,7,2,skarn,920
5,7,2,skarn,1003
6,7,2,skarn,375
7,7,2,limestone,136
8,7,2,limestone,37
9,7,2,limestone,6
10,7,2,limestone,0
11,7,2,limestone,0
0,8,2,basalt,0
1,8,2,basalt,5
2,8,2,basalt,37
3,8,2,basalt,102
4,8,2,basalt,196
5,8,2,limestone,244
6,8,2,limestone,102
7,8,2,limestone,48
8,8,2,limestone,5
9,8,2,limestone,0
10,8,2,limestone,0
11,8,2,limestone,0
0,9,2,basalt,0
1,9,2,basalt,4
2,9,2,basalt,15
3,9,2,basalt,48
4,9,2,limestone,83
5,9,2,limestone,95
6,9,2,limestone,73
7,9,2,limestone,32
8,9,2,limestone,5
9,9,2,limestone,0
10,9,2,limestone,0
11,9,2,limestone,0
0,0,3,basalt,0
1,0,3,basalt,0
2,0,3,basalt,1
3,0,3,basalt,7
4,0,3,basalt,16
5,0,3,basalt,21
6,0,3,basalt,15
7,0,3,basalt,7
8,0,3,limestone,2
9,0,3,limestone,0
10,0,3,limestone,0
11,0,3,limestone,0
0,1,3,basalt,0
1,1,3,basalt,3
2,1,3,basalt,20
3,1,3,basalt,48
4,1,3,basalt,130
5,1,3,basalt,157
6,1,3,basalt,138
7,1,3,limestone,73
8,1,3,limestone,16
9,1,3,limestone,3
10,1,3,limestone,0
11,1,3,limestone,0
0,2,3,basalt,0
1,2,3,basalt,2
2,2,3,basalt,19
3,2,3,basalt,83
4,2,3,basalt,215
5,2,3,skarn,306
6,2,3,basalt,294
7,2,3,limestone,106
8,2,3,limestone,28
9,2,3,limestone,3
10,2,3,limestone,0
11,2,3,limestone,0
0,3,3,basalt,1
1,3,3,basalt,12
2,3,3,basalt,89
3,3,3,skarn,287
4,3,3,skarn,573
5,3,3,skarn,903
6,3,3,skarn,668
7,3,3,skarn,318
8,3,3,limestone,78
9,3,3,limestone,20
10,3,3,limestone,1
11,3,3,limestone,0
0,4,3,basalt,2
1,4,3,basalt,25
2,4,3,basalt,184
3,4,3,skarn,656
4,4,3,porphyry,1113
5,4,3,porphyry,1579
6,4,3,porphyry,1096
7,4,3,skarn,670
8,4,3,limestone,239
9,4,3,limestone,27
10,4,3,limestone,4
11,4,3,limestone,0
0,5,3,basalt,1
1,5,3,basalt,16
2,5,3,basalt,112
3,5,3,skarn,586
4,5,3,porphyry,788
5,5,3,porphyry,1740
6,5,3,porphyry,1116
7,5,3,skarn,481
8,5,3,limestone,137
9,5,3,limestone,15
10,5,3,limestone,1
11,5,3,limestone,0
0,6,3,basalt,3
1,6,3,basalt,30
2,6,3,basalt,173
3,6,3,skarn,555
4,6,3,porphyry,1146
5,6,3,porphyry,1578
6,6,3,porphyry,2211
7,6,3,skarn,503
8,6,3,limestone,197
9,6,3,limestone,23
10,6,3,limestone,5
11,6,3,limestone,0
0,7,3,basalt,1
1,7,3,basalt,12
2,7,3,basalt,70
3,7,3,skarn,296
4,7,3,skarn,655
5,7,3,skarn,823
6,7,3,skarn,715
7,7,3,skarn,329
8,7,3,limestone,98
9,7,3,limestone,17
10,7,3,limestone,1
11,7,3,limestone,0
0,8,3,basalt,0
1,8,3,basalt,3
2,8,3,basalt,20
3,8,3,basalt,94
4,8,3,basalt,221
5,8,3,skarn,307
6,8,3,limestone,208
7,8,3,limestone,98
8,8,3,limestone,27
9,8,3,limestone,3
10,8,3,limestone,0
11,8,3,limestone,0
0,9,3,basalt,0
1,9,3,basalt,2
2,9,3,basalt,13
3,9,3,basalt,53
4,9,3,limestone,110
5,9,3,limestone,170
6,9,3,limestone,141
7,9,3,limestone,75
8,9,3,limestone,20
9,9,3,limestone,3
10,9,3,limestone,0
11,9,3,limestone,0
0,0,4,basalt,0
1,0,4,basalt,0
2,0,4,basalt,1
3,0,4,basalt,8
4,0,4,basalt,17
5,0,4,basalt,34
6,0,4,basalt,29
7,0,4,basalt,22
8,0,4,limestone,6
9,0,4,limestone,1
10,0,4,limestone,0
11,0,4,limestone,0
0,1,4,basalt,0
1,1,4,basalt,0
2,1,4,basalt,6
3,1,4,basalt,29
4,1,4,basalt,79
5,1,4,basalt,164
6,1,4,basalt,126
7,1,4,limestone,104
8,1,4,limestone,30
9,1,4,limestone,6
10,1,4,limestone,0
11,1,4,limestone,0
0,2,4,basalt,0
1,2,4,basalt,1
2,2,4,basalt,8
3,2,4,basalt,61
4,2,4,basalt,180
5,2,4,skarn,251
6,2,4,skarn,361
7,2,4,limestone,153
8,2,4,limestone,50
9,2,4,limestone,10
10,2,4,limestone,1
11,2,4,limestone,0
0,3,4,basalt,0
1,3,4,basalt,7
2,3,4,basalt,45
3,3,4,skarn,278
4,3,4,skarn,600
5,3,4,porphyry,1052
6,3,4,porphyry,764
7,3,4,skarn,751
8,3,4,skarn,296
9,3,4,limestone,65
10,3,4,limestone,10
11,3,4,limestone,0
0,4,4,basalt,0
1,4,4,basalt,8
2,4,4,basalt,74
3,4,4,skarn,345
4,4,4,skarn,976
5,4,4,porphyry,1528
6,4,4,porphyry,1543
7,4,4,skarn,1181
8,4,4,skarn,314
9,4,4,limestone,64
10,4,4,limestone,6
11,4,4,limestone,0
0,5,4,basalt,0
1,5,4,basalt,7
2,5,4,basalt,53
3,5,4,skarn,308
4,5,4,skarn,814
5,5,4,porphyry,1905
6,5,4,porphyry,1904
7,5,4,porphyry,1190
8,5,4,skarn,276
9,5,4,limestone,68
10,5,4,limestone,8
11,5,4,limestone,0
0,6,4,basalt,0
1,6,4,basalt,13
2,6,4,basalt,79
3,6,4,skarn,364
4,6,4,porphyry,1352
5,6,4,porphyry,2335
6,6,4,porphyry,1620
7,6,4,porphyry,1372
8,6,4,skarn,546
9,6,4,limestone,80
10,6,4,limestone,14
11,6,4,limestone,1
0,7,4,basalt,0
1,7,4,basalt,2
2,7,4,basalt,27
3,7,4,basalt,195
4,7,4,skarn,315
5,7,4,skarn,681
6,7,4,skarn,768
7,7,4,skarn,308
8,7,4,limestone,135
9,7,4,limestone,24
10,7,4,limestone,3
11,7,4,limestone,0
0,8,4,basalt,0
1,8,4,basalt,2
2,8,4,basalt,20
3,8,4,basalt,84
4,8,4,skarn,362
5,8,4,skarn,323
6,8,4,skarn,411
7,8,4,skarn,207
8,8,4,limestone,65
9,8,4,limestone,16
10,8,4,limestone,2
11,8,4,limestone,0
0,9,4,basalt,0
1,9,4,basalt,1
2,9,4,basalt,10
3,9,4,basalt,32
4,9,4,limestone,105
5,9,4,limestone,147
6,9,4,limestone,150
7,9,4,limestone,130
8,9,4,limestone,44
9,9,4,limestone,7
10,9,4,limestone,1
11,9,4,limestone,0
0,0,5,basalt,0
1,0,5,basalt,0
2,0,5,basalt,0
3,0,5,basalt,6
4,0,5,basalt,24
5,0,5,basalt,36
6,0,5,basalt,51
7,0,5,basalt,34
8,0,5,limestone,21
9,0,5,limestone,5
10,0,5,limestone,0
11,0,5,limestone,0
0,1,5,basalt,0
1,1,5,basalt,0
2,1,5,basalt,1
3,1,5,basalt,7
4,1,5,basalt,35
5,1,5,basalt,91
6,1,5,basalt,104
7,1,5,limestone,80
8,1,5,limestone,34
9,1,5,limestone,9
10,1,5,limestone,1
11,1,5,limestone,0
0,2,5,basalt,0
1,2,5,basalt,0
2,2,5,basalt,5
3,2,5,basalt,34
4,2,5,basalt,152
5,2,5,skarn,367
6,2,5,skarn,434
7,2,5,skarn,268
8,2,5,limestone,129
9,2,5,limestone,35
10,2,5,limestone,4
11,2,5,limestone,0
0,3,5,basalt,0
1,3,5,basalt,2
2,3,5,basalt,21
3,3,5,basalt,147
4,3,5,skarn,456
5,3,5,skarn,988
6,3,5,porphyry,1328
7,3,5,skarn,1071
8,3,5,skarn,383
9,3,5,limestone,122
10,3,5,limestone,24
11,3,5,limestone,2
0,4,5,basalt,0
1,4,5,basalt,1
2,4,5,basalt,14
3,4,5,basalt,96
4,4,5,skarn,340
5,4,5,porphyry,1160
6,4,5,porphyry,1629
7,4,5,porphyry,847
8,4,5,skarn,474
9,4,5,limestone,95
10,4,5,limestone,21
11,4,5,limestone,0
0,5,5,basalt,0
1,5,5,basalt,2
2,5,5,basalt,31
3,5,5,basalt,233
4,5,5,skarn,735
5,5,5,porphyry,1329
6,5,5,porphyry,1989
7,5,5,porphyry,1525
8,5,5,skarn,599
9,5,5,limestone,207
10,5,5,limestone,40
11,5,5,limestone,3
0,6,5,basalt,0
1,6,5,basalt,3
2,6,5,basalt,28
3,6,5,basalt,196
4,6,5,skarn,501
5,6,5,porphyry,1302
6,6,5,porphyry,1586
7,6,5,porphyry,1608
8,6,5,skarn,531
9,6,5,limestone,207
10,6,5,limestone,40
11,6,5,limestone,4
0,7,5,basalt,0
1,7,5,basalt,0
2,7,5,basalt,11
3,7,5,basalt,59
4,7,5,skarn,241
5,7,5,skarn,706
6,7,5,skarn,532
7,7,5,skarn,842
8,7,5,skarn,304
9,7,5,limestone,49
10,7,5,limestone,8
11,7,5,limestone,0
0,8,5,basalt,0
1,8,5,basalt,1
2,8,5,basalt,11
3,8,5,basalt,76
4,8,5,basalt,202
5,8,5,skarn,380
6,8,5,skarn,500
7,8,5,skarn,545
8,8,5,limestone,251
9,8,5,limestone,62
10,8,5,limestone,11
11,8,5,limestone,1
0,9,5,basalt,0
1,9,5,basalt,0
2,9,5,basalt,1
3,9,5,basalt,11
4,9,5,limestone,41
5,9,5,limestone,111
6,9,5,limestone,147
7,9,5,limestone,99
8,9,5,limestone,38
9,9,5,limestone,13
10,9,5,limestone,2
11,9,5,limestone,0
0,0,6,basalt,0
1,0,6,basalt,0
2,0,6,basalt,0
3,0,6,basalt,1
4,0,6,basalt,7
5,0,6,basalt,24
6,0,6,basalt,31
7,0,6,basalt,27
8,0,6,limestone,19
9,0,6,limestone,7
10,0,6,limestone,1
11,0,6,limestone,0
0,1,6,basalt,0
1,1,6,basalt,0
2,1,6,basalt,0
3,1,6,basalt,2
4,1,6,basalt,15
5,1,6,basalt,50
6,1,6,basalt,71
7,1,6,limestone,78
8,1,6,limestone,49
9,1,6,limestone,14
10,1,6,limestone,2
11,1,6,limestone,0
0,2,6,basalt,0
1,2,6,basalt,0
2,2,6,basalt,3
3,2,6,basalt,22
4,2,6,basalt,96
5,2,6,skarn,289
6,2,6,skarn,498
7,2,6,skarn,399
8,2,6,skarn,276
9,2,6,limestone,99
10,2,6,limestone,20
11,2,6,limestone,2
0,3,6,basalt,0
1,3,6,basalt,0
2,3,6,basalt,4
3,3,6,basalt,48
4,3,6,basalt,184
5,3,6,skarn,558
6,3,6,skarn,830
7,3,6,skarn,724
8,3,6,skarn,562
9,3,6,limestone,152
10,3,6,limestone,43
11,3,6,limestone,5
0,4,6,basalt,0
1,4,6,basalt,0
2,4,6,basalt,3
3,4,6,basalt,42
4,4,6,basalt,241
5,4,6,skarn,669
6,4,6,porphyry,1060
7,4,6,porphyry,1162
8,4,6,skarn,674
9,4,6,limestone,207
10,4,6,limestone,35
11,4,6,limestone,3
0,5,6,basalt,0
1,5,6,basalt,1
2,5,6,basalt,14
3,5,6,basalt,131
4,5,6,skarn,404
5,5,6,porphyry,1184
6,5,6,porphyry,1784
7,5,6,porphyry,1449
8,5,6,porphyry,906
9,5,6,skarn,435
10,5,6,limestone,130
11,5,6,limestone,13
0,6,6,basalt,0
1,6,6,basalt,0
2,6,6,basalt,5
3,6,6,basalt,52
4,6,6,skarn,229
5,6,6,skarn,759
6,6,6,porphyry,1171
7,6,6,porphyry,1440
8,6,6,skarn,741
9,6,6,skarn,225
10,6,6,limestone,56
11,6,6,limestone,5
0,7,6,basalt,0
1,7,6,basalt,0
2,7,6,basalt,3
3,7,6,basalt,30
4,7,6,basalt,182
5,7,6,skarn,377
6,7,6,skarn,785
7,7,6,skarn,653
8,7,6,skarn,370
9,7,6,limestone,127
10,7,6,limestone,25
11,7,6,limestone,4
0,8,6,basalt,0
1,8,6,basalt,0
2,8,6,basalt,4
3,8,6,basalt,25
4,8,6,basalt,78
5,8,6,skarn,309
6,8,6,skarn,592
7,8,6,skarn,527
8,8,6,skarn,287
9,8,6,limestone,104
10,8,6,limestone,20
11,8,6,limestone,4
0,9,6,basalt,0
1,9,6,basalt,0
2,9,6,basalt,0
3,9,6,basalt,2
4,9,6,limestone,15
5,9,6,limestone,34
6,9,6,limestone,64
7,9,6,limestone,70
8,9,6,limestone,49
9,9,6,limestone,15
10,9,6,limestone,2
11,9,6,limestone,0
0,0,7,basalt,0
1,0,7,basalt,0
2,0,7,basalt,0
3,0,7,basalt,0
4,0,7,basalt,1
5,0,7,basalt,9
6,0,7,basalt,18
7,0,7,basalt,20
8,0,7,limestone,12
9,0,7,limestone,5
10,0,7,limestone,1
11,0,7,limestone,0
0,1,7,basalt,0
1,1,7,basalt,0
2,1,7,basalt,0
3,1,7,basalt,0
4,1,7,basalt,5
5,1,7,basalt,16
6,1,7,basalt,43
7,1,7,limestone,57
8,1,7,limestone,58
9,1,7,limestone,25
10,1,7,limestone,4
11,1,7,limestone,0
0,2,7,basalt,0
1,2,7,basalt,0
2,2,7,basalt,0
3,2,7,basalt,8
4,2,7,basalt,46
5,2,7,basalt,151
6,2,7,skarn,226
7,2,7,skarn,345
8,2,7,skarn,262
9,2,7,limestone,119
10,2,7,limestone,45
11,2,7,limestone,7
0,3,7,basalt,0
1,3,7,basalt,0
2,3,7,basalt,0
3,3,7,basalt,7
4,3,7,basalt,65
5,3,7,basalt,174
6,3,7,skarn,394
7,3,7,skarn,459
8,3,7,skarn,522
9,3,7,limestone,181
10,3,7,limestone,43
11,3,7,limestone,5
0,4,7,basalt,0
1,4,7,basalt,0
2,4,7,basalt,1
3,4,7,basalt,14
4,4,7,basalt,93
5,4,7,skarn,317
6,4,7,skarn,651
7,4,7,porphyry,1176
8,4,7,skarn,688
9,4,7,skarn,350
10,4,7,limestone,95
11,4,7,limestone,12
0,5,7,basalt,0
1,5,7,basalt,0
2,5,7,basalt,3
3,5,7,basalt,37
4,5,7,basalt,172
5,5,7,skarn,463
6,5,7,porphyry,910
7,5,7,porphyry,1129
8,5,7,porphyry,1197
9,5,7,skarn,566
10,5,7,limestone,171
11,5,7,limestone,22
0,6,7,basalt,0
1,6,7,basalt,0
2,6,7,basalt,0
3,6,7,basalt,12
4,6,7,basalt,83
5,6,7,skarn,271
6,6,7,skarn,738
7,6,7,skarn,747
8,6,7,skarn,538
9,6,7,skarn,284
10,6,7,limestone,55
11,6,7,limestone,10
0,7,7,basalt,0
1,7,7,basalt,0
2,7,7,basalt,1
3,7,7,basalt,13
4,7,7,basalt,76
5,7,7,skarn,219
6,7,7,skarn,630
7,7,7,skarn,653
8,7,7,skarn,639
9,7,7,skarn,231
10,7,7,limestone,63
11,7,7,limestone,9
0,8,7,basalt,0
1,8,7,basalt,0
2,8,7,basalt,0
3,8,7,basalt,5
4,8,7,basalt,32
5,8,7,limestone,153
6,8,7,skarn,185
7,8,7,skarn,352
8,8,7,skarn,254
9,8,7,limestone,133
10,8,7,limestone,36
11,8,7,limestone,6
0,9,7,basalt,0
1,9,7,basalt,0
2,9,7,basalt,0
3,9,7,basalt,0
4,9,7,limestone,4
5,9,7,limestone,24
6,9,7,limestone,44
7,9,7,limestone,58
8,9,7,limestone,41
9,9,7,limestone,18
10,9,7,limestone,4
11,9,7,limestone,0
0,0,8,basalt,0
1,0,8,basalt,0
2,0,8,basalt,0
3,0,8,basalt,0
4,0,8,basalt,0
5,0,8,basalt,1
6,0,8,basalt,4
7,0,8,oxide,7
8,0,8,oxide,8
9,0,8,oxide,4
10,0,8,oxide,1
11,0,8,limestone,0
0,1,8,basalt,0
1,1,8,basalt,0
2,1,8,basalt,0
3,1,8,basalt,0
4,1,8,basalt,2
5,1,8,basalt,12
6,1,8,basalt,34
7,1,8,oxide,57
8,1,8,oxide,58
9,1,8,oxide,32
10,1,8,limestone,10
11,1,8,limestone,2
0,2,8,basalt,0
1,2,8,basalt,0
2,2,8,basalt,0
3,2,8,basalt,1
4,2,8,basalt,12
5,2,8,basalt,58
6,2,8,basalt,165
7,2,8,oxide,203
8,2,8,oxide,231
9,2,8,oxide,118
10,2,8,limestone,41
11,2,8,limestone,10
0,3,8,basalt,0
1,3,8,basalt,0
2,3,8,basalt,0
3,3,8,basalt,0
4,3,8,basalt,10
5,3,8,basalt,58
6,3,8,basalt,179
7,3,8,skarn,260
8,3,8,skarn,230
9,3,8,limestone,124
10,3,8,limestone,51
11,3,8,limestone,8
0,4,8,basalt,0
1,4,8,basalt,0
2,4,8,basalt,0
3,4,8,oxide,6
4,4,8,basalt,39
5,4,8,basalt,190
6,4,8,skarn,418
7,4,8,skarn,982
8,4,8,skarn,701
9,4,8,skarn,422
10,4,8,limestone,139
11,4,8,limestone,33
0,5,8,basalt,0
1,5,8,oxide,0
2,5,8,oxide,0
3,5,8,oxide,4
4,5,8,oxide,40
5,5,8,basalt,173
6,5,8,skarn,573
7,5,8,skarn,642
8,5,8,skarn,823
9,5,8,skarn,480
10,5,8,limestone,163
11,5,8,limestone,35
0,6,8,basalt,0
1,6,8,oxide,0
2,6,8,oxide,0
3,6,8,oxide,2
4,6,8,oxide,19
5,6,8,basalt,104
6,6,8,skarn,319
7,6,8,skarn,491
8,6,8,skarn,557
9,6,8,skarn,254
10,6,8,limestone,94
11,6,8,limestone,17
0,7,8,basalt,0
1,7,8,oxide,0
2,7,8,oxide,0
3,7,8,oxide,4
4,7,8,oxide,26
5,7,8,limestone,152
6,7,8,skarn,343
7,7,8,skarn,505
8,7,8,skarn,517
9,7,8,skarn,241
10,7,8,limestone,94
11,7,8,limestone,24
0,8,8,basalt,0
1,8,8,basalt,0
2,8,8,oxide,0
3,8,8,oxide,0
4,8,8,oxide,5
5,8,8,limestone,29
6,8,8,limestone,89
7,8,8,limestone,148
8,8,8,limestone,141
9,8,8,limestone,98
10,8,8,limestone,25
11,8,8,limestone,4
0,9,8,basalt,0
1,9,8,basalt,0
2,9,8,basalt,0
3,9,8,basalt,0
4,9,8,limestone,2
5,9,8,limestone,9
6,9,8,limestone,20
7,9,8,limestone,36
8,9,8,limestone,49
9,9,8,limestone,21
10,9,8,limestone,8
11,9,8,limestone,1
0,0,9,oxide,0
1,0,9,oxide,0
2,0,9,basalt,0
3,0,9,basalt,0
4,0,9,basalt,0
5,0,9,oxide,0
11,0,9,oxide,0
0,1,9,oxide,0
1,1,9,oxide,0
2,1,9,basalt,0
3,1,9,basalt,0
4,1,9,basalt,1
5,1,9,oxide,5
11,1,9,oxide,4
0,2,9,oxide,0
1,2,9,oxide,0
2,2,9,oxide,0
3,2,9,oxide,0
4,2,9,oxide,1
5,2,9,oxide,11
11,2,9,oxide,8
0,3,9,oxide,0
1,3,9,oxide,0
2,3,9,oxide,0
3,3,9,oxide,0
4,3,9,oxide,2
5,3,9,oxide,21
11,3,9,oxide,12
0,4,9,oxide,0
6,4,9,oxide,222
7,4,9,oxide,438
8,4,9,oxide,571
9,4,9,oxide,393
10,4,9,oxide,172
0,5,9,oxide,0
6,5,9,oxide,164
7,5,9,skarn,297
8,5,9,skarn,372
9,5,9,skarn,258
10,5,9,oxide,122
0,6,9,oxide,0
6,6,9,oxide,101
7,6,9,skarn,316
8,6,9,skarn,353
9,6,9,skarn,275
10,6,9,oxide,124
0,7,9,oxide,0
6,7,9,oxide,94
7,7,9,skarn,195
8,7,9,skarn,273
9,7,9,limestone,201
10,7,9,oxide,107
0,8,9,oxide,0
6,8,9,oxide,18
7,8,9,oxide,46
8,8,9,limestone,59
9,8,9,oxide,33
10,8,9,oxide,22
0,9,9,oxide,0
6,9,9,oxide,17
7,9,9,oxide,21
8,9,9,oxide,30
9,9,9,oxide,27
10,9,9,oxide,10
