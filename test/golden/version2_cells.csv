x,y,z,rock,grade,density
5,5,-22.5,basalt,,2.9
15,5,-22.5,basalt,,2.9
25,5,-22.5,basalt,,2.9
35,5,-22.5,basalt,,2.9
45,5,-22.5,basalt,,2.9
55,5,-22.5,limestone,,2.5
65,5,-22.5,limestone,,2.5
75,5,-22.5,limestone,,2.5
5,15,-22.5,basalt,,2.9
15,15,-22.5,basalt,0.036,2.9
25,15,-22.5,basalt,0.074,2.9
35,15,-22.5,basalt,0.073,2.9
45,15,-22.5,basalt,0.02,2.9
55,15,-22.5,limestone,,2.5
65,15,-22.5,limestone,,2.5
75,15,-22.5,limestone,,2.5
5,25,-22.5,basalt,,2.9
15,25,-22.5,basalt,0.06,2.9
25,25,-22.5,basalt,0.154,2.9
35,25,-22.5,basalt,0.191,2.9
45,25,-22.5,limestone,0.047,2.5
55,25,-22.5,limestone,,2.5
65,25,-22.5,limestone,,2.5
75,25,-22.5,limestone,,2.5
5,35,-22.5,basalt,0.021,2.9
15,35,-22.5,basalt,0.198,2.9
25,35,-22.5,skarn,0.449,3.1
35,35,-22.5,skarn,0.538,3.1
45,35,-22.5,limestone,0.118,2.5
55,35,-22.5,limestone,,2.5
65,35,-22.5,limestone,,2.5
75,35,-22.5,limestone,,2.5
5,45,-22.5,basalt,,2.9
15,45,-22.5,basalt,0.076,2.9
25,45,-22.5,basalt,0.226,2.9
35,45,-22.5,basalt,0.198,2.9
45,45,-22.5,limestone,0.051,2.5
55,45,-22.5,limestone,,2.5
65,45,-22.5,limestone,,2.5
75,45,-22.5,limestone,,2.5
5,55,-22.5,basalt,,2.9
15,55,-22.5,basalt,0.021,2.9
25,55,-22.5,basalt,0.059,2.9
35,55,-22.5,limestone,0.05,2.5
45,55,-22.5,limestone,,2.5
55,55,-22.5,limestone,,2.5
65,55,-22.5,limestone,,2.5
75,55,-22.5,limestone,,2.5
5,5,-17.5,basalt,,2.9
15,5,-17.5,basalt,,2.9
25,5,-17.5,basalt,,2.9
35,5,-17.5,basalt,,2.9
45,5,-17.5,basalt,,2.9
55,5,-17.5,limestone,,2.5
65,5,-17.5,limestone,,2.5
75,5,-17.5,limestone,,2.5
5,15,-17.5,basalt,,2.9
15,15,-17.5,basalt,0.039,2.9
25,15,-17.5,basalt,0.115,2.9
35,15,-17.5,basalt,0.12,2.9
45,15,-17.5,basalt,0.08,2.9
55,15,-17.5,limestone,,2.5
65,15,-17.5,limestone,,2.5
75,15,-17.5,limestone,,2.5
5,25,-17.5,basalt,,2.9
15,25,-17.5,basalt,0.061,2.9
25,25,-17.5,skarn,0.243,3.1
35,25,-17.5,skarn,0.343,3.1
45,25,-17.5,limestone,0.16,2.5
55,25,-17.5,limestone,,2.5
65,25,-17.5,limestone,,2.5
75,25,-17.5,limestone,,2.5
5,35,-17.5,basalt,,2.9
15,35,-17.5,basalt,0.148,2.9
25,35,-17.5,skarn,0.624,3.1
35,35,-17.5,skarn,0.93,3.1
45,35,-17.5,skarn,0.236,3.1
55,35,-17.5,limestone,0.03,2.5
65,35,-17.5,limestone,,2.5
75,35,-17.5,limestone,,2.5
5,45,-17.5,basalt,,2.9
15,45,-17.5,basalt,0.09,2.9
25,45,-17.5,skarn,0.41,3.1
35,45,-17.5,skarn,0.493,3.1
45,45,-17.5,skarn,0.198,3.1
55,45,-17.5,limestone,0.021,2.5
65,45,-17.5,limestone,,2.5
75,45,-17.5,limestone,,2.5
5,55,-17.5,basalt,,2.9
15,55,-17.5,basalt,,2.9
25,55,-17.5,basalt,0.068,2.9
35,55,-17.5,limestone,0.077,2.5
45,55,-17.5,limestone,0.024,2.5
55,55,-17.5,limestone,,2.5
65,55,-17.5,limestone,,2.5
75,55,-17.5,limestone,,2.5
5,5,-12.5,basalt,,2.9
15,5,-12.5,basalt,,2.9
25,5,-12.5,basalt,,2.9
35,5,-12.5,basalt,,2.9
45,5,-12.5,basalt,,2.9
55,5,-12.5,limestone,,2.5
65,5,-12.5,limestone,,2.5
75,5,-12.5,limestone,,2.5
5,15,-12.5,basalt,,2.9
15,15,-12.5,basalt,0.031,2.9
25,15,-12.5,basalt,0.159,2.9
35,15,-12.5,skarn,0.336,3.1
45,15,-12.5,basalt,0.111,2.9
55,15,-12.5,limestone,0.022,2.5
65,15,-12.5,limestone,,2.5
75,15,-12.5,limestone,,2.5
5,25,-12.5,basalt,,2.9
15,25,-12.5,basalt,0.083,2.9
25,25,-12.5,skarn,0.489,3.1
35,25,-12.5,skarn,0.754,3.1
45,25,-12.5,skarn,0.593,3.1
55,25,-12.5,limestone,0.068,2.5
65,25,-12.5,limestone,,2.5
75,25,-12.5,limestone,,2.5
5,35,-12.5,basalt,,2.9
15,35,-12.5,basalt,0.084,2.9
25,35,-12.5,skarn,0.482,3.1
35,35,-12.5,porphyry,1.407,2.65
45,35,-12.5,skarn,0.756,3.1
55,35,-12.5,limestone,0.076,2.5
65,35,-12.5,limestone,,2.5
75,35,-12.5,limestone,,2.5
5,45,-12.5,basalt,,2.9
15,45,-12.5,basalt,0.132,2.9
25,45,-12.5,skarn,0.497,3.1
35,45,-12.5,porphyry,0.759,2.65
45,45,-12.5,skarn,0.708,3.1
55,45,-12.5,limestone,0.112,2.5
65,45,-12.5,limestone,,2.5
75,45,-12.5,limestone,,2.5
5,55,-12.5,basalt,,2.9
15,55,-12.5,basalt,,2.9
25,55,-12.5,basalt,0.075,2.9
35,55,-12.5,limestone,0.134,2.5
45,55,-12.5,limestone,0.066,2.5
55,55,-12.5,limestone,,2.5
65,55,-12.5,limestone,,2.5
75,55,-12.5,limestone,,2.5
5,5,-7.5,basalt,,2.9
15,5,-7.5,basalt,,2.9
25,5,-7.5,basalt,,2.9
35,5,-7.5,basalt,,2.9
45,5,-7.5,basalt,,2.9
55,5,-7.5,limestone,,2.5
65,5,-7.5,limestone,,2.5
75,5,-7.5,limestone,,2.5
5,15,-7.5,basalt,,2.9
15,15,-7.5,basalt,,2.9
25,15,-7.5,basalt,0.097,2.9
35,15,-7.5,basalt,0.209,2.9
45,15,-7.5,basalt,0.14,2.9
55,15,-7.5,limestone,0.056,2.5
65,15,-7.5,limestone,,2.5
75,15,-7.5,limestone,,2.5
5,25,-7.5,basalt,,2.9
15,25,-7.5,basalt,0.055,2.9
25,25,-7.5,skarn,0.469,3.1
35,25,-7.5,porphyry,0.855,2.65
45,25,-7.5,porphyry,0.77,2.65
55,25,-7.5,skarn,0.289,3.1
65,25,-7.5,limestone,0.022,2.5
75,25,-7.5,limestone,,2.5
5,35,-7.5,basalt,,2.9
15,35,-7.5,basalt,0.045,2.9
25,35,-7.5,skarn,0.348,3.1
35,35,-7.5,porphyry,1.596,2.65
45,35,-7.5,porphyry,1.585,2.65
55,35,-7.5,skarn,0.265,3.1
65,35,-7.5,limestone,,2.5
75,35,-7.5,limestone,,2.5
5,45,-7.5,basalt,,2.9
15,45,-7.5,basalt,0.053,2.9
25,45,-7.5,skarn,0.464,3.1
35,45,-7.5,porphyry,1.342,2.65
45,45,-7.5,porphyry,0.943,2.65
55,45,-7.5,skarn,0.303,3.1
65,45,-7.5,limestone,0.026,2.5
75,45,-7.5,limestone,,2.5
5,55,-7.5,basalt,,2.9
15,55,-7.5,basalt,,2.9
25,55,-7.5,basalt,0.074,2.9
35,55,-7.5,skarn,0.271,3.1
45,55,-7.5,limestone,0.186,2.5
55,55,-7.5,limestone,0.052,2.5
65,55,-7.5,limestone,,2.5
75,55,-7.5,limestone,,2.5
5,5,-2.5,basalt,,2.9
15,5,-2.5,basalt,,2.9
25,5,-2.5,basalt,,2.9
35,5,-2.5,basalt,0.025,2.9
45,5,-2.5,basalt,0.035,2.9
55,5,-2.5,limestone,,2.5
65,5,-2.5,limestone,,2.5
75,5,-2.5,limestone,,2.5
5,15,-2.5,basalt,,2.9
15,15,-2.5,basalt,,2.9
25,15,-2.5,basalt,0.044,2.9
35,15,-2.5,basalt,0.232,2.9
45,15,-2.5,basalt,0.188,2.9
55,15,-2.5,limestone,0.087,2.5
65,15,-2.5,limestone,,2.5
75,15,-2.5,limestone,,2.5
5,25,-2.5,basalt,,2.9
15,25,-2.5,basalt,0.025,2.9
25,25,-2.5,skarn,0.388,3.1
35,25,-2.5,porphyry,1.052,2.65
45,25,-2.5,porphyry,0.992,2.65
55,25,-2.5,skarn,0.725,3.1
65,25,-2.5,limestone,0.093,2.5
75,25,-2.5,limestone,,2.5
5,35,-2.5,basalt,,2.9
15,35,-2.5,basalt,0.026,2.9
25,35,-2.5,skarn,0.357,3.1
35,35,-2.5,porphyry,1.216,2.65
45,35,-2.5,porphyry,1.848,2.65
55,35,-2.5,skarn,0.53,3.1
65,35,-2.5,limestone,0.05,2.5
75,35,-2.5,limestone,,2.5
5,45,-2.5,basalt,,2.9
15,45,-2.5,basalt,,2.9
25,45,-2.5,basalt,0.255,2.9
35,45,-2.5,skarn,0.82,3.1
45,45,-2.5,porphyry,0.995,2.65
55,45,-2.5,skarn,0.354,3.1
65,45,-2.5,limestone,0.049,2.5
75,45,-2.5,limestone,,2.5
5,55,-2.5,basalt,,2.9
15,55,-2.5,basalt,,2.9
25,55,-2.5,basalt,0.112,2.9
35,55,-2.5,skarn,0.248,3.1
45,55,-2.5,skarn,0.375,3.1
55,55,-2.5,limestone,0.147,2.5
65,55,-2.5,limestone,,2.5
75,55,-2.5,limestone,,2.5
5,5,2.5,basalt,,2.9
15,5,2.5,basalt,,2.9
25,5,2.5,basalt,,2.9
35,5,2.5,basalt,0.025,2.9
45,5,2.5,basalt,0.061,2.9
55,5,2.5,limestone,0.028,2.5
65,5,2.5,limestone,,2.5
75,5,2.5,limestone,,2.5
5,15,2.5,basalt,,2.9
15,15,2.5,basalt,,2.9
25,15,2.5,basalt,0.023,2.9
35,15,2.5,basalt,0.143,2.9
45,15,2.5,basalt,0.285,2.9
55,15,2.5,limestone,0.139,2.5
65,15,2.5,limestone,,2.5
75,15,2.5,limestone,,2.5
5,25,2.5,basalt,,2.9
15,25,2.5,basalt,,2.9
25,25,2.5,basalt,0.132,2.9
35,25,2.5,skarn,0.635,3.1
45,25,2.5,porphyry,1.429,2.65
55,25,2.5,skarn,0.751,3.1
65,25,2.5,limestone,0.153,2.5
75,25,2.5,limestone,,2.5
5,35,2.5,basalt,,2.9
15,35,2.5,basalt,,2.9
25,35,2.5,basalt,0.257,2.9
35,35,2.5,porphyry,1.093,2.65
45,35,2.5,porphyry,3.027,2.65
55,35,2.5,porphyry,1.168,2.65
65,35,2.5,limestone,0.247,2.5
75,35,2.5,limestone,,2.5
5,45,2.5,basalt,,2.9
15,45,2.5,basalt,,2.9
25,45,2.5,basalt,0.08,2.9
35,45,2.5,skarn,0.574,3.1
45,45,2.5,porphyry,1.098,2.65
55,45,2.5,skarn,0.598,3.1
65,45,2.5,limestone,0.094,2.5
75,45,2.5,limestone,,2.5
5,55,2.5,basalt,,2.9
15,55,2.5,basalt,,2.9
25,55,2.5,basalt,0.048,2.9
35,55,2.5,skarn,0.25,3.1
45,55,2.5,skarn,0.331,3.1
55,55,2.5,skarn,0.333,3.1
65,55,2.5,limestone,0.041,2.5
75,55,2.5,limestone,,2.5
5,5,7.5,basalt,,2.9
15,5,7.5,basalt,,2.9
25,5,7.5,basalt,,2.9
35,5,7.5,basalt,0.02,2.9
45,5,7.5,basalt,0.038,2.9
55,5,7.5,limestone,0.027,2.5
65,5,7.5,limestone,,2.5
75,5,7.5,limestone,,2.5
5,15,7.5,basalt,,2.9
15,15,7.5,basalt,,2.9
25,15,7.5,basalt,,2.9
35,15,7.5,basalt,0.109,2.9
45,15,7.5,skarn,0.242,3.1
55,15,7.5,limestone,0.19,2.5
65,15,7.5,limestone,0.033,2.5
75,15,7.5,limestone,,2.5
5,25,7.5,basalt,,2.9
15,25,7.5,basalt,,2.9
25,25,7.5,basalt,0.039,2.9
35,25,7.5,skarn,0.278,3.1
45,25,7.5,skarn,0.905,3.1
55,25,7.5,skarn,0.907,3.1
65,25,7.5,limestone,0.225,2.5
75,25,7.5,limestone,,2.5
5,35,7.5,basalt,,2.9
15,35,7.5,basalt,,2.9
25,35,7.5,basalt,0.09,2.9
35,35,7.5,skarn,0.769,3.1
45,35,7.5,porphyry,1.569,2.65
55,35,7.5,porphyry,1.727,2.65
65,35,7.5,skarn,0.446,3.1
75,35,7.5,limestone,0.043,2.5
5,45,7.5,basalt,,2.9
15,45,7.5,basalt,,2.9
25,45,7.5,basalt,0.037,2.9
35,45,7.5,skarn,0.26,3.1
45,45,7.5,skarn,1.052,3.1
55,45,7.5,skarn,0.518,3.1
65,45,7.5,limestone,0.152,2.5
75,45,7.5,limestone,,2.5
5,55,7.5,basalt,,2.9
15,55,7.5,basalt,,2.9
25,55,7.5,basalt,,2.9
35,55,7.5,limestone,0.1,2.5
45,55,7.5,skarn,0.281,3.1
55,55,7.5,skarn,0.282,3.1
65,55,7.5,limestone,0.088,2.5
75,55,7.5,limestone,,2.5
5,5,12.5,basalt,,2.9
15,5,12.5,basalt,,2.9
25,5,12.5,basalt,,2.9
35,5,12.5,basalt,,2.9
45,5,12.5,basalt,,2.9
55,5,12.5,limestone,,2.5
65,5,12.5,limestone,,2.5
75,5,12.5,limestone,,2.5
5,15,12.5,basalt,,2.9
15,15,12.5,basalt,,2.9
25,15,12.5,basalt,,2.9
35,15,12.5,basalt,0.052,2.9
45,15,12.5,basalt,0.246,2.9
55,15,12.5,skarn,0.292,3.1
65,15,12.5,limestone,0.103,2.5
75,15,12.5,limestone,,2.5
5,25,12.5,basalt,,2.9
15,25,12.5,basalt,,2.9
25,25,12.5,basalt,,2.9
35,25,12.5,basalt,0.1,2.9
45,25,12.5,skarn,0.476,3.1
55,25,12.5,skarn,0.618,3.1
65,25,12.5,limestone,0.154,2.5
75,25,12.5,limestone,,2.5
5,35,12.5,basalt,,2.9
15,35,12.5,basalt,,2.9
25,35,12.5,basalt,0.03,2.9
35,35,12.5,skarn,0.3,3.1
45,35,12.5,porphyry,1.095,2.65
55,35,12.5,porphyry,1.381,2.65
65,35,12.5,skarn,0.588,3.1
75,35,12.5,limestone,0.095,2.5
5,45,12.5,basalt,,2.9
15,45,12.5,basalt,,2.9
25,45,12.5,basalt,,2.9
35,45,12.5,basalt,0.161,2.9
45,45,12.5,skarn,0.492,3.1
55,45,12.5,skarn,0.676,3.1
65,45,12.5,skarn,0.215,3.1
75,45,12.5,limestone,0.026,2.5
5,55,12.5,basalt,,2.9
15,55,12.5,basalt,,2.9
25,55,12.5,basalt,,2.9
35,55,12.5,limestone,0.029,2.5
45,55,12.5,limestone,0.136,2.5
55,55,12.5,limestone,0.151,2.5
65,55,12.5,limestone,0.054,2.5
75,55,12.5,limestone,,2.5
5,5,17.5,basalt,,2.9
15,5,17.5,basalt,,2.9
25,5,17.5,basalt,,2.9
35,5,17.5,basalt,,2.9
45,5,17.5,basalt,,2.9
55,5,17.5,oxide,,2.2
65,5,17.5,oxide,,2.2
75,5,17.5,limestone,,2.5
5,15,17.5,basalt,,2.9
15,15,17.5,basalt,,2.9
25,15,17.5,basalt,,2.9
35,15,17.5,basalt,0.025,2.9
45,15,17.5,basalt,0.128,2.9
55,15,17.5,oxide,0.172,2.2
65,15,17.5,oxide,0.105,2.2
75,15,17.5,limestone,,2.5
5,25,17.5,basalt,,2.9
15,25,17.5,basalt,,2.9
25,25,17.5,basalt,,2.9
35,25,17.5,basalt,0.048,2.9
45,25,17.5,limestone,0.187,2.5
55,25,17.5,skarn,0.553,3.1
65,25,17.5,limestone,0.249,2.5
75,25,17.5,limestone,0.036,2.5
5,35,17.5,basalt,,2.9
15,35,17.5,oxide,,2.2
25,35,17.5,oxide,,2.2
35,35,17.5,basalt,0.123,2.9
45,35,17.5,skarn,0.362,3.1
55,35,17.5,skarn,0.963,3.1
65,35,17.5,skarn,0.445,3.1
75,35,17.5,limestone,0.077,2.5
5,45,17.5,basalt,,2.9
15,45,17.5,oxide,,2.2
25,45,17.5,oxide,,2.2
35,45,17.5,oxide,0.06,2.2
45,45,17.5,skarn,0.305,3.1
55,45,17.5,skarn,0.764,3.1
65,45,17.5,skarn,0.334,3.1
75,45,17.5,limestone,0.057,2.5
5,55,17.5,basalt,,2.9
15,55,17.5,basalt,,2.9
25,55,17.5,oxide,,2.2
35,55,17.5,limestone,,2.5
45,55,17.5,limestone,0.044,2.5
55,55,17.5,limestone,0.085,2.5
65,55,17.5,limestone,0.075,2.5
75,55,17.5,limestone,,2.5
5,5,22.5,oxide,,2.2
15,5,22.5,basalt,,2.9
25,5,22.5,basalt,,2.9
35,5,22.5,oxide,,2.2
5,15,22.5,oxide,,2.2
15,15,22.5,oxide,,2.2
25,15,22.5,basalt,,2.9
35,15,22.5,oxide,,2.2
5,25,22.5,oxide,,2.2
45,25,22.5,oxide,0.074,2.2
55,25,22.5,oxide,0.372,2.2
65,25,22.5,oxide,0.244,2.2
75,25,22.5,oxide,0.048,2.2
5,35,22.5,oxide,,2.2
45,35,22.5,oxide,0.114,2.2
55,35,22.5,skarn,0.341,3.1
65,35,22.5,skarn,0.258,3.1
75,35,22.5,oxide,0.054,2.2
5,45,22.5,oxide,,2.2
45,45,22.5,oxide,0.165,2.2
55,45,22.5,skarn,0.378,3.1
65,45,22.5,skarn,0.321,3.1
75,45,22.5,oxide,0.089,2.2
5,55,22.5,oxide,,2.2
45,55,22.5,oxide,,2.2
55,55,22.5,oxide,0.04,2.2
65,55,22.5,oxide,0.031,2.2
75,55,22.5,oxide,,2.2
