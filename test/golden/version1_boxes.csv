x,y,z,x_cells,y_cells,z_cells,rock,metal
0,0,0,2,10,1,basalt,382
2,0,0,1,4,1,basalt,203
3,0,0,4,2,1,basalt,71
7,0,0,1,1,2,basalt,0
8,0,0,4,10,1,limestone,11
7,1,0,1,9,1,limestone,90
3,2,0,3,2,1,basalt,847
6,2,0,1,2,1,basalt,71
2,4,0,1,1,1,basalt,156
3,4,0,2,1,1,skarn,723
5,4,0,1,1,1,basalt,213
6,4,0,1,4,1,limestone,318
2,5,0,1,1,1,skarn,208
3,5,0,2,1,1,skarn,1154
5,5,0,1,1,1,skarn,274
2,6,0,1,3,1,basalt,299
3,6,0,2,2,1,skarn,933
5,6,0,1,1,1,basalt,184
5,7,0,1,2,1,limestone,163
3,8,0,1,2,1,basalt,103
4,8,0,1,1,1,basalt,103
6,8,0,1,2,1,limestone,27
2,9,0,1,1,1,basalt,11
4,9,0,2,1,1,limestone,21
0,0,1,2,10,1,basalt,329
2,0,1,1,4,1,basalt,190
3,0,1,4,2,1,basalt,195
8,0,1,4,10,1,limestone,64
7,1,1,1,9,1,limestone,376
3,2,1,1,2,1,basalt,403
4,2,1,1,2,1,skarn,440
5,2,1,1,1,1,basalt,220
6,2,1,1,2,1,basalt,174
5,3,1,1,1,1,skarn,220
2,4,1,1,2,1,skarn,502
3,4,1,2,2,1,skarn,2798
5,4,1,1,1,1,skarn,682
6,4,1,1,1,1,skarn,301
5,5,1,1,1,1,skarn,787
6,5,1,1,1,1,skarn,461
2,6,1,1,2,1,basalt,398
3,6,1,1,1,1,skarn,375
4,6,1,1,1,1,skarn,580
5,6,1,1,2,1,skarn,882
6,6,1,1,2,1,limestone,400
3,7,1,2,1,1,skarn,977
2,8,1,2,2,1,basalt,207
4,8,1,1,1,1,basalt,128
5,8,1,2,1,1,limestone,194
4,9,1,3,1,1,limestone,103
0,0,2,2,10,1,basalt,265
2,0,2,1,4,1,basalt,153
3,0,2,1,2,1,basalt,84
4,0,2,1,2,1,basalt,120
5,0,2,3,1,1,basalt,18
8,0,2,4,10,1,limestone,271
5,1,2,1,1,1,basalt,164
6,1,2,1,1,1,basalt,61
7,1,2,1,3,1,limestone,206
3,2,2,1,1,1,basalt,179
4,2,2,2,1,1,skarn,493
6,2,2,1,1,1,basalt,193
3,3,2,1,1,1,skarn,230
4,3,2,2,1,1,skarn,1043
6,3,2,1,1,1,skarn,336
2,4,2,1,1,1,skarn,280
3,4,2,1,1,1,skarn,866
4,4,2,2,1,1,porphyry,2412
6,4,2,1,2,1,skarn,1605
7,4,2,1,1,1,skarn,333
2,5,2,1,3,1,basalt,513
3,5,2,1,2,1,skarn,1164
4,5,2,1,2,1,porphyry,2030
5,5,2,1,1,1,porphyry,826
7,5,2,1,3,1,limestone,535
5,6,2,1,1,1,porphyry,1233
6,6,2,1,1,1,skarn,626
3,7,2,1,1,1,skarn,441
4,7,2,2,1,1,skarn,1923
6,7,2,1,1,1,skarn,375
2,8,2,2,2,1,basalt,202
4,8,2,1,1,1,basalt,196
5,8,2,1,1,1,limestone,244
6,8,2,2,2,1,limestone,255
4,9,2,2,1,1,limestone,178
0,0,3,2,10,1,basalt,113
2,0,3,1,4,1,basalt,129
3,0,3,1,3,1,basalt,138
4,0,3,4,1,1,basalt,59
8,0,3,4,4,1,limestone,151
4,1,3,1,2,1,basalt,345
5,1,3,2,1,1,basalt,295
7,1,3,1,2,1,limestone,179
5,2,3,1,1,1,skarn,306
6,2,3,1,1,1,basalt,294
3,3,3,1,1,1,skarn,287
4,3,3,1,1,1,skarn,573
5,3,3,1,1,1,skarn,903
6,3,3,1,1,1,skarn,668
7,3,3,1,1,1,skarn,318
2,4,3,1,3,1,basalt,469
3,4,3,1,2,1,skarn,1242
4,4,3,1,1,1,porphyry,1113
5,4,3,1,1,1,porphyry,1579
6,4,3,1,2,1,porphyry,2212
7,4,3,1,1,1,skarn,670
8,4,3,1,1,1,limestone,239
9,4,3,3,6,1,limestone,99
4,5,3,1,1,1,porphyry,788
5,5,3,1,1,1,porphyry,1740
7,5,3,1,2,1,skarn,984
8,5,3,1,3,1,limestone,432
3,6,3,1,1,1,skarn,555
4,6,3,1,1,1,porphyry,1146
5,6,3,1,1,1,porphyry,1578
6,6,3,1,1,1,porphyry,2211
2,7,3,1,3,1,basalt,103
3,7,3,1,1,1,skarn,296
4,7,3,1,1,1,skarn,655
5,7,3,1,1,1,skarn,823
6,7,3,1,1,1,skarn,715
7,7,3,1,1,1,skarn,329
3,8,3,1,2,1,basalt,147
4,8,3,1,1,1,basalt,221
5,8,3,1,1,1,skarn,307
6,8,3,1,2,1,limestone,349
7,8,3,2,2,1,limestone,220
4,9,3,2,1,1,limestone,280
0,0,4,3,10,1,basalt,364
3,0,4,1,3,1,basalt,98
4,0,4,1,2,1,basalt,96
5,0,4,3,1,1,basalt,85
8,0,4,4,3,1,limestone,104
5,1,4,2,1,1,basalt,290
7,1,4,1,2,1,limestone,257
4,2,4,1,1,1,basalt,180
5,2,4,1,1,1,skarn,251
6,2,4,1,1,1,skarn,361
3,3,4,1,4,1,skarn,1295
4,3,4,1,1,1,skarn,600
5,3,4,1,1,1,porphyry,1052
6,3,4,1,1,1,porphyry,764
7,3,4,1,1,1,skarn,751
8,3,4,1,3,1,skarn,886
9,3,4,3,7,1,limestone,369
4,4,4,1,1,1,skarn,976
5,4,4,2,1,1,porphyry,3071
7,4,4,1,1,1,skarn,1181
4,5,4,1,1,1,skarn,814
5,5,4,2,1,1,porphyry,3809
7,5,4,1,1,1,porphyry,1190
4,6,4,1,1,1,porphyry,1352
5,6,4,1,1,1,porphyry,2335
6,6,4,1,1,1,porphyry,1620
7,6,4,1,1,1,porphyry,1372
8,6,4,1,1,1,skarn,546
3,7,4,1,1,1,basalt,195
4,7,4,1,2,1,skarn,677
5,7,4,2,1,1,skarn,1449
7,7,4,1,1,1,skarn,308
8,7,4,1,3,1,limestone,244
3,8,4,1,2,1,basalt,116
5,8,4,1,1,1,skarn,323
6,8,4,1,1,1,skarn,411
7,8,4,1,1,1,skarn,207
4,9,4,4,1,1,limestone,532
0,0,5,3,10,1,basalt,132
3,0,5,1,3,1,basalt,47
4,0,5,3,2,1,basalt,341
7,0,5,1,1,1,basalt,34
8,0,5,4,2,1,limestone,70
7,1,5,1,1,1,limestone,80
4,2,5,1,1,1,basalt,152
5,2,5,1,1,1,skarn,367
6,2,5,1,1,1,skarn,434
7,2,5,1,1,1,skarn,268
8,2,5,2,1,1,limestone,164
10,2,5,2,8,1,limestone,160
3,3,5,1,2,1,basalt,243
4,3,5,1,1,1,skarn,456
5,3,5,1,1,1,skarn,988
6,3,5,1,1,1,porphyry,1328
7,3,5,1,1,1,skarn,1071
8,3,5,1,1,1,skarn,383
9,3,5,1,2,1,limestone,217
4,4,5,1,1,1,skarn,340
5,4,5,1,1,1,porphyry,1160
6,4,5,1,1,1,porphyry,1629
7,4,5,1,1,1,porphyry,847
8,4,5,1,1,1,skarn,474
3,5,5,1,2,1,basalt,429
4,5,5,1,1,1,skarn,735
5,5,5,1,2,1,porphyry,2631
6,5,5,1,1,1,porphyry,1989
7,5,5,1,2,1,porphyry,3133
8,5,5,1,2,1,skarn,1130
9,5,5,1,2,1,limestone,414
4,6,5,1,1,1,skarn,501
6,6,5,1,1,1,porphyry,1586
3,7,5,1,3,1,basalt,146
4,7,5,1,1,1,skarn,241
5,7,5,1,1,1,skarn,706
6,7,5,1,2,1,skarn,1032
7,7,5,1,1,1,skarn,842
8,7,5,1,1,1,skarn,304
9,7,5,1,3,1,limestone,124
4,8,5,1,1,1,basalt,202
5,8,5,1,1,1,skarn,380
7,8,5,1,1,1,skarn,545
8,8,5,1,1,1,limestone,251
4,9,5,2,1,1,limestone,152
6,9,5,2,1,1,limestone,246
8,9,5,1,1,1,limestone,38
0,0,6,3,10,1,basalt,37
3,0,6,1,5,1,basalt,115
4,0,6,1,3,1,basalt,118
5,0,6,2,2,1,basalt,176
7,0,6,1,1,1,basalt,27
8,0,6,4,2,1,limestone,92
7,1,6,1,1,1,limestone,78
5,2,6,1,1,1,skarn,289
6,2,6,1,1,1,skarn,498
7,2,6,1,1,1,skarn,399
8,2,6,1,1,1,skarn,276
9,2,6,1,2,1,limestone,251
10,2,6,2,3,1,limestone,108
4,3,6,1,2,1,basalt,425
5,3,6,1,1,1,skarn,558
6,3,6,1,1,1,skarn,830
7,3,6,1,1,1,skarn,724
8,3,6,1,1,1,skarn,562
5,4,6,1,1,1,skarn,669
6,4,6,1,1,1,porphyry,1060
7,4,6,1,1,1,porphyry,1162
8,4,6,1,1,1,skarn,674
9,4,6,1,1,1,limestone,207
3,5,6,1,2,1,basalt,183
4,5,6,1,1,1,skarn,404
5,5,6,1,1,1,porphyry,1184
6,5,6,1,1,1,porphyry,1784
7,5,6,1,2,1,porphyry,2889
8,5,6,1,1,1,porphyry,906
9,5,6,1,1,1,skarn,435
10,5,6,1,2,1,limestone,186
11,5,6,1,5,1,limestone,26
4,6,6,1,1,1,skarn,229
5,6,6,1,1,1,skarn,759
6,6,6,1,1,1,porphyry,1171
8,6,6,1,1,1,skarn,741
9,6,6,1,1,1,skarn,225
3,7,6,1,3,1,basalt,57
4,7,6,1,1,1,basalt,182
5,7,6,1,2,1,skarn,686
6,7,6,1,1,1,skarn,785
7,7,6,1,1,2,skarn,1306
8,7,6,1,2,1,skarn,657
9,7,6,1,2,1,limestone,231
10,7,6,1,3,1,limestone,47
4,8,6,1,1,1,basalt,78
6,8,6,2,1,1,skarn,1119
4,9,6,6,1,1,limestone,247
0,0,7,4,10,1,basalt,101
4,0,7,1,5,1,basalt,210
5,0,7,2,2,1,basalt,86
7,0,7,1,1,1,basalt,20
8,0,7,4,2,1,limestone,105
7,1,7,1,1,1,limestone,57
5,2,7,1,2,1,basalt,325
6,2,7,1,1,1,skarn,226
7,2,7,2,1,1,skarn,607
9,2,7,1,2,1,limestone,300
10,2,7,2,3,1,limestone,207
6,3,7,1,1,1,skarn,394
7,3,7,2,1,1,skarn,981
5,4,7,1,1,1,skarn,317
6,4,7,1,1,1,skarn,651
7,4,7,1,2,1,porphyry,2305
8,4,7,1,1,1,skarn,688
9,4,7,1,1,1,skarn,350
4,5,7,1,3,1,basalt,331
5,5,7,1,1,1,skarn,463
6,5,7,1,1,1,porphyry,910
8,5,7,1,1,1,porphyry,1197
9,5,7,1,1,1,skarn,566
10,5,7,1,1,1,limestone,171
11,5,7,1,5,1,limestone,47
5,6,7,1,2,1,skarn,490
6,6,7,2,1,1,skarn,1485
8,6,7,1,1,1,skarn,538
9,6,7,1,2,1,skarn,515
10,6,7,1,4,1,limestone,158
6,7,7,1,1,1,skarn,630
8,7,7,1,1,1,skarn,639
4,8,7,1,1,1,basalt,32
5,8,7,1,1,1,limestone,153
6,8,7,1,1,1,skarn,185
7,8,7,2,1,1,skarn,606
9,8,7,1,1,1,limestone,133
4,9,7,6,1,1,limestone,189
0,0,8,1,10,1,basalt,0
1,0,8,2,5,1,basalt,0
3,0,8,3,4,1,basalt,154
6,0,8,1,2,1,basalt,38
7,0,8,3,2,1,oxide,166
10,0,8,1,1,1,oxide,1
11,0,8,1,10,1,limestone,134
10,1,8,1,3,1,limestone,102
6,2,8,1,2,1,basalt,344
7,2,8,2,1,1,oxide,434
9,2,8,1,1,1,oxide,118
7,3,8,2,1,1,skarn,490
9,3,8,1,1,1,limestone,124
3,4,8,1,5,1,oxide,16
4,4,8,1,1,1,basalt,39
5,4,8,1,3,1,basalt,467
6,4,8,1,1,1,skarn,418
7,4,8,1,1,1,skarn,982
8,4,8,1,1,1,skarn,701
9,4,8,1,2,1,skarn,902
10,4,8,1,4,1,limestone,490
1,5,8,2,3,1,oxide,0
4,5,8,1,4,1,oxide,90
6,5,8,2,1,1,skarn,1215
8,5,8,1,1,1,skarn,823
6,6,8,1,2,1,skarn,662
7,6,8,2,2,1,skarn,2070
9,6,8,1,2,1,skarn,495
5,7,8,1,1,1,limestone,152
1,8,8,1,2,1,basalt,0
2,8,8,1,1,1,oxide,0
5,8,8,2,2,1,limestone,147
7,8,8,3,1,1,limestone,387
10,8,8,1,2,1,limestone,33
2,9,8,2,1,1,basalt,0
4,9,8,1,1,1,limestone,2
7,9,8,3,1,1,limestone,106
0,0,9,1,10,1,oxide,0
1,0,9,1,4,1,oxide,0
2,0,9,3,2,1,basalt,1
5,0,9,1,4,1,oxide,37
11,0,9,1,4,1,oxide,24
2,2,9,3,2,1,oxide,3
6,4,9,1,2,1,oxide,386
7,4,9,1,1,1,oxide,438
8,4,9,1,1,1,oxide,571
9,4,9,1,1,1,oxide,393
10,4,9,1,4,1,oxide,525
7,5,9,2,2,1,skarn,1338
9,5,9,1,2,1,skarn,533
6,6,9,1,4,1,oxide,230
7,7,9,2,1,1,skarn,468
9,7,9,1,1,1,limestone,201
7,8,9,1,2,1,oxide,67
8,8,9,1,1,1,limestone,59
9,8,9,2,2,1,oxide,92
8,9,9,1,1,1,oxide,30
