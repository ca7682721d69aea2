latitude,longitude,band,signal,port,dbm
52.00385,5.00000,800,101,0,-82
52.00385,5.00000,800,101,1,-111
52.00385,5.00000,800,102,0,-85
52.00385,5.00000,800,102,1,-108
52.00385,5.00000,800,103,0,-108
52.00385,5.00000,800,103,1,-105
52.00306,5.00079,800,101,0,-64
52.00306,5.00079,800,101,1,-88
52.00306,5.00079,800,102,0,-61
52.00306,5.00079,800,102,1,-89
52.00306,5.00079,800,103,0,-86
52.00306,5.00079,800,103,1,-89
52.00383,5.00202,800,101,0,-78
52.00383,5.00202,800,101,1,-101
52.00383,5.00202,800,102,0,-75
52.00383,5.00202,800,102,1,-101
52.00383,5.00202,800,103,0,-106
52.00383,5.00202,800,103,1,-101
52.00397,5.00329,800,101,0,-74
52.00397,5.00329,800,101,1,-97
52.00397,5.00329,800,102,0,-75
52.00397,5.00329,800,102,1,-95
52.00397,5.00329,800,103,0,-98
52.00397,5.00329,800,103,1,-102
52.00401,5.00474,800,101,0,-72
52.00401,5.00474,800,101,1,-89
52.00401,5.00474,800,102,0,-75
52.00401,5.00474,800,102,1,-89
52.00401,5.00474,800,103,0,-97
52.00401,5.00474,800,103,1,-96
52.00254,5.00413,800,101,0,-77
52.00254,5.00413,800,101,1,-86
52.00254,5.00413,800,102,0,-77
52.00254,5.00413,800,102,1,-80
52.00254,5.00413,800,103,0,-100
52.00254,5.00413,800,103,1,-97
52.00257,5.00575,800,101,0,-74
52.00257,5.00575,800,101,1,-80
52.00257,5.00575,800,102,0,-75
52.00257,5.00575,800,102,1,-81
52.00257,5.00575,800,103,0,-95
52.00257,5.00575,800,103,1,-97
52.00238,5.00758,800,101,0,-79
52.00238,5.00758,800,101,1,-81
52.00238,5.00758,800,102,0,-82
52.00238,5.00758,800,102,1,-81
52.00238,5.00758,800,103,0,-101
52.00238,5.00758,800,103,1,-103
52.00178,5.00889,800,101,0,-92
52.00178,5.00889,800,101,1,-84
52.00178,5.00889,800,102,0,-91
52.00178,5.00889,800,102,1,-84
52.00178,5.00889,800,103,0,-103
52.00178,5.00889,800,103,1,-105
52.00079,5.00808,800,101,0,-86
52.00079,5.00808,800,101,1,-72
52.00079,5.00808,800,102,0,-87
52.00079,5.00808,800,102,1,-72
52.00079,5.00808,800,103,0,-99
52.00079,5.00808,800,103,1,-100
52.00000,5.00984,800,101,0,-98
52.00000,5.00984,800,101,1,-71
52.00000,5.00984,800,102,0,-92
52.00000,5.00984,800,102,1,-71
52.00000,5.00984,800,103,0,-98
52.00000,5.00984,800,103,1,-94
51.99923,5.00790,800,101,0,-108
51.99923,5.00790,800,101,1,-76
51.99923,5.00790,800,102,0,-103
51.99923,5.00790,800,102,1,-82
51.99923,5.00790,800,103,0,-110
51.99923,5.00790,800,103,1,-103
51.99845,5.00774,800,101,0,-96
51.99845,5.00774,800,101,1,-70
51.99845,5.00774,800,102,0,-97
51.99845,5.00774,800,102,1,-70
51.99845,5.00774,800,103,0,-94
51.99845,5.00774,800,103,1,-95
51.99725,5.00878,800,101,0,-100
51.99725,5.00878,800,101,1,-79
51.99725,5.00878,800,102,0,-104
51.99725,5.00878,800,102,1,-79
51.99725,5.00878,800,103,0,-105
51.99725,5.00878,800,103,1,-104
51.99642,5.00801,800,101,0,-101
51.99642,5.00801,800,101,1,-79
51.99642,5.00801,800,102,0,-105
51.99642,5.00801,800,102,1,-80
51.99642,5.00801,800,103,0,-101
51.99642,5.00801,800,103,1,-105
51.99548,5.00734,800,101,0,-104
51.99548,5.00734,800,101,1,-80
51.99548,5.00734,800,102,0,-108
51.99548,5.00734,800,102,1,-81
51.99548,5.00734,800,103,0,-105
51.99548,5.00734,800,103,1,-106
51.99463,5.00634,800,101,0,-108
51.99463,5.00634,800,101,1,-87
51.99463,5.00634,800,102,0,-109
51.99463,5.00634,800,102,1,-84
51.99463,5.00634,800,103,0,-104
51.99463,5.00634,800,103,1,-105
51.99370,5.00521,800,101,0,-105
51.99370,5.00521,800,101,1,-81
51.99370,5.00521,800,102,0,-103
51.99370,5.00521,800,102,1,-79
51.99370,5.00521,800,103,0,-99
51.99370,5.00521,800,103,1,-93
51.99402,5.00316,800,101,0,-105
51.99402,5.00316,800,101,1,-83
51.99402,5.00316,800,102,0,-104
51.99402,5.00316,800,102,1,-86
51.99402,5.00316,800,103,0,-92
51.99402,5.00316,800,103,1,-94
51.99338,5.00170,800,101,0,-112
51.99338,5.00170,800,101,1,-89
51.99338,5.00170,800,102,0,-114
51.99338,5.00170,800,102,1,-93
51.99338,5.00170,800,103,0,-95
51.99338,5.00170,800,103,1,-94
51.99214,5.00000,800,101,0,-111
51.99214,5.00000,800,101,1,-91
51.99214,5.00000,800,102,0,-112
51.99214,5.00000,800,102,1,-90
51.99214,5.00000,800,103,0,-92
51.99214,5.00000,800,103,1,-93
51.99330,4.99828,800,101,0,-108
51.99330,4.99828,800,101,1,-95
51.99330,4.99828,800,102,0,-104
51.99330,4.99828,800,102,1,-96
51.99330,4.99828,800,103,0,-85
51.99330,4.99828,800,103,1,-88
51.99279,4.99620,800,101,0,-109
51.99279,4.99620,800,101,1,-99
51.99279,4.99620,800,102,0,-111
51.99279,4.99620,800,102,1,-101
51.99279,4.99620,800,103,0,-86
51.99279,4.99620,800,103,1,-90
51.99293,4.99415,800,101,0,-107
51.99293,4.99415,800,101,1,-101
51.99293,4.99415,800,102,0,-105
51.99293,4.99415,800,102,1,-101
51.99293,4.99415,800,103,0,-80
51.99293,4.99415,800,103,1,-80
51.99432,4.99330,800,101,0,-101
51.99432,4.99330,800,101,1,-100
51.99432,4.99330,800,102,0,-106
51.99432,4.99330,800,102,1,-102
51.99432,4.99330,800,103,0,-77
51.99432,4.99330,800,103,1,-77
51.99402,4.99029,800,101,0,-115
51.99402,4.99029,800,101,1,-118
51.99402,4.99029,800,102,0,-116
51.99402,4.99029,800,102,1,-119
51.99402,4.99029,800,103,0,-86
51.99402,4.99029,800,103,1,-90
51.99524,4.98936,800,101,0,-111
51.99524,4.98936,800,101,1,-108
51.99524,4.98936,800,102,0,-109
51.99524,4.98936,800,102,1,-106
51.99524,4.98936,800,103,0,-82
51.99524,4.98936,800,103,1,-84
51.99610,4.98757,800,101,0,-118
51.99610,4.98757,800,101,1,-119
51.99610,4.98757,800,102,0,-119
51.99610,4.98757,800,102,1,-119
51.99610,4.98757,800,103,0,-94
51.99610,4.98757,800,103,1,-93
51.99768,4.98839,800,101,0,-96
51.99768,4.98839,800,101,1,-91
51.99768,4.98839,800,102,0,-98
51.99768,4.98839,800,102,1,-98
51.99768,4.98839,800,103,0,-65
51.99768,4.98839,800,103,1,-71
51.99881,4.98782,800,101,0,-106
51.99881,4.98782,800,101,1,-107
51.99881,4.98782,800,102,0,-111
51.99881,4.98782,800,102,1,-106
51.99881,4.98782,800,103,0,-82
51.99881,4.98782,800,103,1,-83
52.00000,4.98721,800,101,0,-104
52.00000,4.98721,800,101,1,-109
52.00000,4.98721,800,102,0,-108
52.00000,4.98721,800,102,1,-103
52.00000,4.98721,800,103,0,-83
52.00000,4.98721,800,103,1,-86
52.00130,4.98662,800,101,0,-100
52.00130,4.98662,800,101,1,-102
52.00130,4.98662,800,102,0,-98
52.00130,4.98662,800,102,1,-109
52.00130,4.98662,800,103,0,-81
52.00130,4.98662,800,103,1,-84
52.00302,4.98493,800,101,0,-101
52.00302,4.98493,800,101,1,-118
52.00302,4.98493,800,102,0,-100
52.00302,4.98493,800,102,1,-117
52.00302,4.98493,800,103,0,-90
52.00302,4.98493,800,103,1,-95
52.00421,4.98657,800,101,0,-109
52.00421,4.98657,800,102,0,-108
52.00421,4.98657,800,103,0,-106
52.00421,4.98657,800,103,1,-106
52.00589,4.98683,800,101,0,-92
52.00589,4.98683,800,101,1,-116
52.00589,4.98683,800,102,0,-91
52.00589,4.98683,800,102,1,-118
52.00589,4.98683,800,103,0,-99
52.00589,4.98683,800,103,1,-95
52.00651,4.98943,800,101,0,-90
52.00651,4.98943,800,101,1,-113
52.00651,4.98943,800,102,0,-90
52.00651,4.98943,800,102,1,-116
52.00651,4.98943,800,103,0,-95
52.00651,4.98943,800,103,1,-98
52.00737,4.99131,800,101,0,-91
52.00737,4.99131,800,101,1,-116
52.00737,4.99131,800,102,0,-91
52.00737,4.99131,800,102,1,-117
52.00737,4.99131,800,103,0,-105
52.00737,4.99131,800,103,1,-104
52.00829,4.99314,800,101,0,-100
52.00829,4.99314,800,102,0,-101
52.00829,4.99314,800,103,1,-120
52.00906,4.99522,800,101,0,-79
52.00906,4.99522,800,101,1,-103
52.00906,4.99522,800,102,0,-79
52.00906,4.99522,800,102,1,-101
52.00906,4.99522,800,103,0,-106
52.00906,4.99522,800,103,1,-101
52.01072,4.99724,800,101,0,-90
52.01072,4.99724,800,101,1,-120
52.01072,4.99724,800,102,0,-90
52.01072,4.99724,800,103,1,-117
52.00984,5.00000,800,101,0,-82
52.00984,5.00000,800,101,1,-114
52.00984,5.00000,800,102,0,-84
52.00984,5.00000,800,102,1,-109
52.00984,5.00000,800,103,0,-107
52.00984,5.00000,800,103,1,-112
52.01063,5.00274,800,101,0,-91
52.01063,5.00274,800,102,0,-93
52.01063,5.00274,800,102,1,-119
52.01063,5.00274,800,103,0,-120
52.00936,5.00494,800,101,0,-83
52.00936,5.00494,800,101,1,-112
52.00936,5.00494,800,102,0,-84
52.00936,5.00494,800,102,1,-112
52.00936,5.00494,800,103,0,-113
52.00936,5.00494,800,103,1,-118
52.00924,5.00765,800,101,0,-83
52.00924,5.00765,800,101,1,-105
52.00924,5.00765,800,102,0,-84
52.00924,5.00765,800,102,1,-106
52.00924,5.00765,800,103,0,-114
52.00924,5.00765,800,103,1,-112
52.00836,5.00986,800,101,0,-90
52.00836,5.00986,800,101,1,-105
52.00836,5.00986,800,102,0,-87
52.00836,5.00986,800,102,1,-104
52.00836,5.00986,800,103,0,-111
52.00836,5.00986,800,103,1,-116
52.00767,5.01245,800,101,0,-90
52.00767,5.01245,800,101,1,-100
52.00767,5.01245,800,102,0,-86
52.00767,5.01245,800,102,1,-102
52.00767,5.01245,800,103,0,-110
52.00767,5.01245,800,103,1,-114
52.00691,5.01544,800,101,0,-95
52.00691,5.01544,800,101,1,-100
52.00691,5.01544,800,102,0,-92
52.00691,5.01544,800,102,1,-100
52.00691,5.01544,800,103,0,-112
52.00691,5.01544,800,103,1,-113
52.00527,5.01679,800,101,0,-95
52.00527,5.01679,800,101,1,-91
52.00527,5.01679,800,102,0,-93
52.00527,5.01679,800,102,1,-93
52.00527,5.01679,800,103,0,-106
52.00527,5.01679,800,103,1,-107
52.00389,5.01944,800,101,0,-108
52.00389,5.01944,800,101,1,-93
52.00389,5.01944,800,102,0,-107
52.00389,5.01944,800,102,1,-98
52.00389,5.01944,800,103,0,-119
52.00389,5.01944,800,103,1,-118
52.00198,5.02029,800,101,0,-114
52.00198,5.02029,800,101,1,-98
52.00198,5.02029,800,102,0,-112
52.00198,5.02029,800,102,1,-100
52.00198,5.02029,800,103,1,-119
52.00000,5.02073,800,101,0,-106
52.00000,5.02073,800,101,1,-85
52.00000,5.02073,800,102,0,-107
52.00000,5.02073,800,102,1,-86
52.00000,5.02073,800,103,0,-109
52.00000,5.02073,800,103,1,-114
51.99805,5.02004,800,101,1,-92
51.99805,5.02004,800,102,0,-119
51.99805,5.02004,800,102,1,-95
51.99805,5.02004,800,103,0,-116
51.99805,5.02004,800,103,1,-117
51.99594,5.02027,800,101,0,-115
51.99594,5.02027,800,101,1,-85
51.99594,5.02027,800,102,0,-117
51.99594,5.02027,800,102,1,-87
51.99594,5.02027,800,103,0,-111
51.99594,5.02027,800,103,1,-111
51.99461,5.01718,800,101,0,-113
51.99461,5.01718,800,101,1,-90
51.99461,5.01718,800,102,0,-117
51.99461,5.01718,800,102,1,-89
51.99461,5.01718,800,103,0,-111
51.99461,5.01718,800,103,1,-118
51.99299,5.01567,800,101,0,-113
51.99299,5.01567,800,101,1,-86
51.99299,5.01567,800,102,0,-110
51.99299,5.01567,800,102,1,-80
51.99299,5.01567,800,103,0,-112
51.99299,5.01567,800,103,1,-105
51.99123,5.01424,800,101,0,-113
51.99123,5.01424,800,101,1,-88
51.99123,5.01424,800,102,0,-113
51.99123,5.01424,800,102,1,-88
51.99123,5.01424,800,103,0,-116
51.99123,5.01424,800,103,1,-114
51.99007,5.01172,800,101,0,-113
51.99007,5.01172,800,101,1,-87
51.99007,5.01172,800,102,0,-108
51.99007,5.01172,800,102,1,-83
51.99007,5.01172,800,103,0,-103
51.99007,5.01172,800,103,1,-104
51.98902,5.00909,800,101,1,-95
51.98902,5.00909,800,102,1,-99
51.98902,5.00909,800,103,0,-111
51.98902,5.00909,800,103,1,-115
51.98698,5.00687,800,101,0,-114
51.98698,5.00687,800,101,1,-94
51.98698,5.00687,800,102,0,-111
51.98698,5.00687,800,102,1,-91
51.98698,5.00687,800,103,0,-105
51.98698,5.00687,800,103,1,-101
51.98594,5.00362,800,101,0,-111
51.98594,5.00362,800,101,1,-90
51.98594,5.00362,800,102,0,-109
51.98594,5.00362,800,102,1,-93
51.98594,5.00362,800,103,0,-90
51.98594,5.00362,800,103,1,-100
51.98632,5.00000,800,101,1,-102
51.98632,5.00000,800,102,0,-116
51.98632,5.00000,800,102,1,-103
51.98632,5.00000,800,103,0,-102
51.98632,5.00000,800,103,1,-99
51.98596,4.99639,800,101,0,-113
51.98596,4.99639,800,101,1,-95
51.98596,4.99639,800,102,0,-115
51.98596,4.99639,800,102,1,-98
51.98596,4.99639,800,103,0,-90
51.98596,4.99639,800,103,1,-90
51.98658,4.99292,800,101,0,-107
51.98658,4.99292,800,101,1,-97
51.98658,4.99292,800,102,0,-112
51.98658,4.99292,800,102,1,-96
51.98658,4.99292,800,103,0,-89
51.98658,4.99292,800,103,1,-90
51.98765,4.98978,800,101,0,-113
51.98765,4.98978,800,101,1,-102
51.98765,4.98978,800,102,0,-112
51.98765,4.98978,800,102,1,-104
51.98765,4.98978,800,103,0,-87
51.98765,4.98978,800,103,1,-90
51.98823,4.98611,800,101,0,-119
51.98823,4.98611,800,101,1,-116
51.98823,4.98611,800,102,0,-117
51.98823,4.98611,800,102,1,-114
51.98823,4.98611,800,103,0,-96
51.98823,4.98611,800,103,1,-89
51.98964,4.98317,800,102,1,-119
51.98964,4.98317,800,103,0,-96
51.98964,4.98317,800,103,1,-94
51.99089,4.97963,800,101,0,-109
51.99089,4.97963,800,101,1,-108
51.99089,4.97963,800,102,0,-111
51.99089,4.97963,800,102,1,-110
51.99089,4.97963,800,103,0,-80
51.99089,4.97963,800,103,1,-86
51.99331,4.97866,800,103,0,-98
51.99331,4.97866,800,103,1,-98
51.99546,4.97728,800,103,0,-97
51.99546,4.97728,800,103,1,-93
51.99766,4.97601,800,101,0,-117
51.99766,4.97601,800,101,1,-116
51.99766,4.97601,800,102,0,-113
51.99766,4.97601,800,102,1,-115
51.99766,4.97601,800,103,0,-89
51.99766,4.97601,800,103,1,-90
52.00000,4.97484,800,103,0,-104
52.00000,4.97484,800,103,1,-99
52.00238,4.97564,800,101,0,-111
52.00238,4.97564,800,102,0,-112
52.00238,4.97564,800,103,0,-95
52.00238,4.97564,800,103,1,-98
52.00505,4.97474,800,101,0,-100
52.00505,4.97474,800,101,1,-113
52.00505,4.97474,800,102,0,-101
52.00505,4.97474,800,102,1,-110
52.00505,4.97474,800,103,0,-94
52.00505,4.97474,800,103,1,-92
52.00716,4.97716,800,101,0,-100
52.00716,4.97716,800,101,1,-119
52.00716,4.97716,800,102,0,-105
52.00716,4.97716,800,103,0,-99
52.00716,4.97716,800,103,1,-99
52.00929,4.97923,800,101,0,-106
52.00929,4.97923,800,102,0,-104
52.00929,4.97923,800,103,0,-105
52.00929,4.97923,800,103,1,-111
52.01164,4.98109,800,101,0,-113
52.01164,4.98109,800,102,0,-108
52.01164,4.98109,800,103,0,-118
52.01331,4.98429,800,101,0,-97
52.01331,4.98429,800,101,1,-119
52.01331,4.98429,800,102,0,-98
52.01331,4.98429,800,102,1,-116
52.01331,4.98429,800,103,0,-115
52.01331,4.98429,800,103,1,-117
52.01499,4.98759,800,101,0,-92
52.01499,4.98759,800,101,1,-113
52.01499,4.98759,800,102,0,-89
52.01499,4.98759,800,102,1,-114
52.01499,4.98759,800,103,0,-108
52.01499,4.98759,800,103,1,-109
52.01544,4.99185,800,101,0,-94
52.01544,4.99185,800,102,0,-91
52.01544,4.99185,800,103,0,-119
52.01544,4.99185,800,103,1,-119
52.01675,4.99569,800,101,0,-95
52.01675,4.99569,800,101,1,-119
52.01675,4.99569,800,102,0,-91
52.01675,4.99569,800,102,1,-114
52.01675,4.99569,800,103,1,-116
