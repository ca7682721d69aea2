latitude,longitude,band,signal,dbm
52.00385,5.00000,800,101,-110
52.00385,5.00000,800,102,-83
52.00385,5.00000,800,103,-110
52.00385,5.00000,1800,201,-81
52.00385,5.00000,1800,202,-108
52.00385,5.00000,1800,203,-103
52.00304,5.00062,800,101,-91
52.00304,5.00062,800,102,-61
52.00304,5.00062,800,103,-89
52.00304,5.00062,1800,201,-62
52.00304,5.00062,1800,202,-85
52.00304,5.00062,1800,203,-88
52.00383,5.00160,800,101,-102
52.00383,5.00160,800,102,-74
52.00383,5.00160,800,103,-102
52.00383,5.00160,1800,201,-75
52.00383,5.00160,1800,202,-104
52.00383,5.00160,1800,203,-100
52.00405,5.00261,800,101,-94
52.00405,5.00261,800,102,-74
52.00405,5.00261,800,103,-100
52.00405,5.00261,1800,201,-73
52.00405,5.00261,1800,202,-92
52.00405,5.00261,1800,203,-102
52.00423,5.00378,800,101,-87
52.00423,5.00378,800,102,-73
52.00423,5.00378,800,103,-99
52.00423,5.00378,1800,201,-73
52.00423,5.00378,1800,202,-87
52.00423,5.00378,1800,203,-95
52.00277,5.00327,800,101,-86
52.00277,5.00327,800,102,-76
52.00277,5.00327,800,103,-99
52.00277,5.00327,1800,201,-70
52.00277,5.00327,1800,202,-87
52.00277,5.00327,1800,203,-97
52.00304,5.00464,800,101,-77
52.00304,5.00464,800,102,-75
52.00304,5.00464,800,103,-94
52.00304,5.00464,1800,201,-76
52.00304,5.00464,1800,202,-79
52.00304,5.00464,1800,203,-96
52.00319,5.00626,800,101,-77
52.00319,5.00626,800,102,-82
52.00319,5.00626,800,103,-98
52.00319,5.00626,1800,201,-81
52.00319,5.00626,1800,202,-82
52.00319,5.00626,1800,203,-102
52.00294,5.00753,800,101,-85
52.00294,5.00753,800,102,-90
52.00294,5.00753,800,103,-104
52.00294,5.00753,1800,201,-90
52.00294,5.00753,1800,202,-83
52.00294,5.00753,1800,203,-104
52.00202,5.00696,800,101,-72
52.00202,5.00696,800,102,-82
52.00202,5.00696,800,103,-96
52.00202,5.00696,1800,201,-83
52.00202,5.00696,1800,202,-76
52.00202,5.00696,1800,203,-99
52.00177,5.00884,800,101,-79
52.00177,5.00884,800,102,-87
52.00177,5.00884,800,103,-96
52.00177,5.00884,1800,201,-87
52.00177,5.00884,1800,202,-74
52.00177,5.00884,1800,203,-93
52.00085,5.00726,800,101,-82
52.00085,5.00726,800,102,-97
52.00085,5.00726,800,103,-102
52.00085,5.00726,1800,201,-103
52.00085,5.00726,1800,202,-84
52.00085,5.00726,1800,203,-102
52.00029,5.00747,800,101,-68
52.00029,5.00747,800,102,-95
52.00029,5.00747,800,103,-96
52.00029,5.00747,1800,201,-95
52.00029,5.00747,1800,202,-66
52.00029,5.00747,1800,203,-93
51.99965,5.00912,800,101,-71
51.99965,5.00912,800,102,-106
51.99965,5.00912,800,103,-103
51.99965,5.00912,1800,201,-106
51.99965,5.00912,1800,202,-76
51.99965,5.00912,1800,203,-103
51.99895,5.00897,800,101,-72
51.99895,5.00897,800,102,-105
51.99895,5.00897,800,103,-104
51.99895,5.00897,1800,201,-107
51.99895,5.00897,1800,202,-72
51.99895,5.00897,1800,203,-103
51.99818,5.00909,800,101,-74
51.99818,5.00909,800,102,-106
51.99818,5.00909,800,103,-107
51.99818,5.00909,1800,201,-107
51.99818,5.00909,1800,202,-76
51.99818,5.00909,1800,203,-105
51.99740,5.00897,800,101,-79
51.99740,5.00897,800,102,-112
51.99740,5.00897,800,103,-108
51.99740,5.00897,1800,201,-109
51.99740,5.00897,1800,202,-76
51.99740,5.00897,1800,203,-106
51.99652,5.00891,800,101,-77
51.99652,5.00891,800,102,-105
51.99652,5.00891,800,103,-102
51.99652,5.00891,1800,201,-102
51.99652,5.00891,1800,202,-76
51.99652,5.00891,1800,203,-98
51.99638,5.00711,800,101,-77
51.99638,5.00711,800,102,-104
51.99638,5.00711,800,103,-102
51.99638,5.00711,1800,201,-108
51.99638,5.00711,1800,202,-74
51.99638,5.00711,1800,203,-104
51.99558,5.00674,800,101,-84
51.99558,5.00674,800,102,-108
51.99558,5.00674,800,103,-113
51.99558,5.00674,1800,201,-112
51.99558,5.00674,1800,202,-82
51.99558,5.00674,1800,203,-107
51.99419,5.00686,800,101,-85
51.99419,5.00686,800,102,-107
51.99419,5.00686,800,103,-111
51.99419,5.00686,1800,201,-106
51.99419,5.00686,1800,202,-83
51.99419,5.00686,1800,203,-109
51.99468,5.00475,800,101,-83
51.99468,5.00475,800,102,-108
51.99468,5.00475,800,103,-102
51.99468,5.00475,1800,201,-109
51.99468,5.00475,1800,202,-81
51.99468,5.00475,1800,203,-107
51.99364,5.00409,800,101,-86
51.99364,5.00409,800,102,-108
51.99364,5.00409,800,103,-110
51.99364,5.00409,1800,201,-110
51.99364,5.00409,1800,202,-86
51.99364,5.00409,1800,203,-112
51.99306,5.00289,800,101,-87
51.99306,5.00289,800,102,-106
51.99306,5.00289,800,103,-103
51.99306,5.00289,1800,201,-106
51.99306,5.00289,1800,202,-84
51.99306,5.00289,1800,203,-103
51.99384,5.00126,800,101,-83
51.99384,5.00126,800,102,-100
51.99384,5.00126,800,103,-100
51.99384,5.00126,1800,201,-102
51.99384,5.00126,1800,202,-85
51.99384,5.00126,1800,203,-98
51.99239,5.00000,800,101,-100
51.99239,5.00000,800,102,-116
51.99239,5.00000,800,103,-107
51.99239,5.00000,1800,201,-117
51.99239,5.00000,1800,202,-98
51.99239,5.00000,1800,203,-109
51.99283,4.99853,800,101,-98
51.99283,4.99853,800,102,-107
51.99283,4.99853,800,103,-97
51.99283,4.99853,1800,201,-105
51.99283,4.99853,1800,202,-97
51.99283,4.99853,1800,203,-99
51.99256,4.99690,800,101,-108
51.99256,4.99690,800,102,-117
51.99256,4.99690,800,103,-104
51.99256,4.99690,1800,201,-117
51.99256,4.99690,1800,202,-113
51.99256,4.99690,1800,203,-105
51.99389,4.99607,800,101,-90
51.99389,4.99607,800,102,-89
51.99389,4.99607,800,103,-79
51.99389,4.99607,1800,201,-96
51.99389,4.99607,1800,202,-87
51.99389,4.99607,1800,203,-80
51.99420,4.99482,800,101,-104
51.99420,4.99482,800,102,-105
51.99420,4.99482,800,103,-90
51.99420,4.99482,1800,201,-104
51.99420,4.99482,1800,202,-106
51.99420,4.99482,1800,203,-88
51.99445,4.99345,800,101,-107
51.99445,4.99345,800,102,-107
51.99445,4.99345,800,103,-90
51.99445,4.99345,1800,201,-101
51.99445,4.99345,1800,202,-107
51.99445,4.99345,1800,203,-88
51.99468,4.99189,800,101,-108
51.99468,4.99189,800,102,-100
51.99468,4.99189,800,103,-82
51.99468,4.99189,1800,201,-107
51.99468,4.99189,1800,202,-103
51.99468,4.99189,1800,203,-83
51.99447,4.98914,800,101,-112
51.99447,4.98914,800,102,-116
51.99447,4.98914,800,103,-87
51.99447,4.98914,1800,201,-115
51.99447,4.98914,1800,202,-110
51.99447,4.98914,1800,203,-90
51.99563,4.98880,800,103,-97
51.99563,4.98880,1800,203,-97
51.99622,4.98695,800,101,-109
51.99622,4.98695,800,102,-114
51.99622,4.98695,800,103,-83
51.99622,4.98695,1800,201,-116
51.99622,4.98695,1800,202,-113
51.99622,4.98695,1800,203,-82
51.99752,4.98761,800,101,-110
51.99752,4.98761,800,102,-110
51.99752,4.98761,800,103,-83
51.99752,4.98761,1800,201,-113
51.99752,4.98761,1800,202,-105
51.99752,4.98761,1800,203,-80
51.99852,4.98741,800,101,-113
51.99852,4.98741,800,102,-109
51.99852,4.98741,800,103,-85
51.99852,4.98741,1800,201,-110
51.99852,4.98741,1800,202,-110
51.99852,4.98741,1800,203,-82
51.99949,4.98693,800,102,-114
51.99949,4.98693,800,103,-97
51.99949,4.98693,1800,201,-115
51.99949,4.98693,1800,203,-93
52.00052,4.98663,800,101,-104
52.00052,4.98663,800,102,-89
52.00052,4.98663,800,103,-76
52.00052,4.98663,1800,201,-88
52.00052,4.98663,1800,202,-104
52.00052,4.98663,1800,203,-71
52.00179,4.98478,800,101,-116
52.00179,4.98478,800,102,-104
52.00179,4.98478,800,103,-89
52.00179,4.98478,1800,201,-104
52.00179,4.98478,1800,202,-118
52.00179,4.98478,1800,203,-88
52.00262,4.98689,800,101,-108
52.00262,4.98689,800,102,-94
52.00262,4.98689,800,103,-84
52.00262,4.98689,1800,201,-90
52.00262,4.98689,1800,202,-104
52.00262,4.98689,1800,203,-83
52.00400,4.98621,800,101,-117
52.00400,4.98621,800,102,-100
52.00400,4.98621,800,103,-94
52.00400,4.98621,1800,201,-98
52.00400,4.98621,1800,202,-118
52.00400,4.98621,1800,203,-93
52.00451,4.98845,800,101,-108
52.00451,4.98845,800,102,-88
52.00451,4.98845,800,103,-85
52.00451,4.98845,1800,201,-88
52.00451,4.98845,1800,202,-111
52.00451,4.98845,1800,203,-91
52.00568,4.98884,800,101,-107
52.00568,4.98884,800,102,-83
52.00568,4.98884,800,103,-85
52.00568,4.98884,1800,201,-84
52.00568,4.98884,1800,202,-111
52.00568,4.98884,1800,203,-88
52.00645,4.99016,800,101,-112
52.00645,4.99016,800,102,-86
52.00645,4.99016,800,103,-89
52.00645,4.99016,1800,201,-85
52.00645,4.99016,1800,202,-109
52.00645,4.99016,1800,203,-93
52.00754,4.99110,800,101,-110
52.00754,4.99110,800,102,-84
52.00754,4.99110,800,103,-87
52.00754,4.99110,1800,201,-86
52.00754,4.99110,1800,202,-107
52.00754,4.99110,1800,203,-94
52.00894,4.99202,800,101,-113
52.00894,4.99202,800,102,-87
52.00894,4.99202,800,103,-94
52.00894,4.99202,1800,201,-87
52.00894,4.99202,1800,202,-110
52.00894,4.99202,1800,203,-95
52.00931,4.99401,800,101,-110
52.00931,4.99401,800,102,-80
52.00931,4.99401,800,103,-95
52.00931,4.99401,1800,201,-82
52.00931,4.99401,1800,202,-104
52.00931,4.99401,1800,203,-93
52.01062,4.99557,800,101,-119
52.01062,4.99557,800,102,-84
52.01062,4.99557,800,103,-109
52.01062,4.99557,1800,201,-89
52.01062,4.99557,1800,202,-117
52.01062,4.99557,1800,203,-106
52.01091,4.99776,800,102,-92
52.01091,4.99776,800,103,-113
52.01091,4.99776,1800,201,-94
52.01091,4.99776,1800,202,-119
52.01091,4.99776,1800,203,-111
52.01108,5.00000,800,101,-108
52.01108,5.00000,800,102,-80
52.01108,5.00000,800,103,-107
52.01108,5.00000,1800,201,-81
52.01108,5.00000,1800,202,-107
52.01108,5.00000,1800,203,-109
52.01068,5.00219,800,102,-90
52.01068,5.00219,800,103,-117
52.01068,5.00219,1800,201,-92
52.01068,5.00219,1800,202,-114
52.01068,5.00219,1800,203,-115
52.01101,5.00459,800,101,-111
52.01101,5.00459,800,102,-84
52.01101,5.00459,800,103,-114
52.01101,5.00459,1800,201,-86
52.01101,5.00459,1800,202,-107
52.01101,5.00459,1800,203,-109
52.00937,5.00603,800,101,-105
52.00937,5.00603,800,102,-90
52.00937,5.00603,800,103,-115
52.00937,5.00603,1800,201,-90
52.00937,5.00603,1800,202,-103
52.00937,5.00603,1800,203,-115
52.00885,5.00791,800,101,-101
52.00885,5.00791,800,102,-88
52.00885,5.00791,800,103,-108
52.00885,5.00791,1800,201,-82
52.00885,5.00791,1800,202,-101
52.00885,5.00791,1800,203,-102
52.00853,5.01007,800,101,-98
52.00853,5.01007,800,102,-91
52.00853,5.01007,800,103,-111
52.00853,5.01007,1800,201,-91
52.00853,5.01007,1800,202,-101
52.00853,5.01007,1800,203,-111
52.00757,5.01155,800,101,-95
52.00757,5.01155,800,102,-91
52.00757,5.01155,800,103,-105
52.00757,5.01155,1800,201,-87
52.00757,5.01155,1800,202,-87
52.00757,5.01155,1800,203,-103
52.00663,5.01302,800,101,-100
52.00663,5.01302,800,102,-100
52.00663,5.01302,800,103,-119
52.00663,5.01302,1800,201,-104
52.00663,5.01302,1800,202,-97
52.00663,5.01302,1800,203,-119
52.00629,5.01609,800,101,-91
52.00629,5.01609,800,102,-99
52.00629,5.01609,800,103,-108
52.00629,5.01609,1800,201,-96
52.00629,5.01609,1800,202,-93
52.00629,5.01609,1800,203,-109
52.00522,5.01800,800,101,-86
52.00522,5.01800,800,102,-96
52.00522,5.01800,800,103,-107
52.00522,5.01800,1800,201,-99
52.00522,5.01800,1800,202,-80
52.00522,5.01800,1800,203,-112
52.00360,5.01801,800,101,-94
52.00360,5.01801,800,102,-108
52.00360,5.01801,800,103,-114
52.00360,5.01801,1800,201,-109
52.00360,5.01801,1800,202,-93
52.00360,5.01801,1800,203,-115
52.00228,5.01940,800,101,-86
52.00228,5.01940,800,102,-102
52.00228,5.01940,800,103,-113
52.00228,5.01940,1800,201,-105
52.00228,5.01940,1800,202,-82
52.00228,5.01940,1800,203,-108
52.00075,5.01948,800,101,-78
52.00075,5.01948,800,102,-104
52.00075,5.01948,800,103,-109
52.00075,5.01948,1800,201,-103
52.00075,5.01948,1800,202,-83
52.00075,5.01948,1800,203,-111
51.99926,5.01902,800,101,-83
51.99926,5.01902,800,102,-106
51.99926,5.01902,800,103,-109
51.99926,5.01902,1800,201,-108
51.99926,5.01902,1800,202,-83
51.99926,5.01902,1800,203,-112
51.99768,5.01977,800,101,-89
51.99768,5.01977,800,102,-115
51.99768,5.01977,800,103,-115
51.99768,5.01977,1800,201,-114
51.99768,5.01977,1800,202,-92
51.99768,5.01977,1800,203,-113
51.99615,5.01924,800,101,-96
51.99615,5.01924,800,102,-118
51.99615,5.01924,1800,201,-117
51.99615,5.01924,1800,202,-93
51.99615,5.01924,1800,203,-119
51.99435,5.01951,800,101,-78
51.99435,5.01951,800,102,-106
51.99435,5.01951,800,103,-109
51.99435,5.01951,1800,201,-107
51.99435,5.01951,1800,202,-78
51.99435,5.01951,1800,203,-112
51.99331,5.01713,800,101,-94
51.99331,5.01713,1800,202,-96
51.99209,5.01553,800,101,-92
51.99209,5.01553,800,103,-119
51.99209,5.01553,1800,201,-119
51.99209,5.01553,1800,202,-96
51.99209,5.01553,1800,203,-118
51.99080,5.01404,800,101,-88
51.99080,5.01404,800,102,-114
51.99080,5.01404,800,103,-111
51.99080,5.01404,1800,201,-113
51.99080,5.01404,1800,202,-87
51.99080,5.01404,1800,203,-114
51.98938,5.01254,800,101,-100
51.98938,5.01254,1800,202,-102
51.98879,5.01001,800,101,-94
51.98879,5.01001,800,102,-118
51.98879,5.01001,800,103,-119
51.98879,5.01001,1800,201,-119
51.98879,5.01001,1800,202,-93
51.98879,5.01001,1800,203,-119
51.98705,5.00833,800,101,-90
51.98705,5.00833,800,102,-111
51.98705,5.00833,800,103,-111
51.98705,5.00833,1800,201,-107
51.98705,5.00833,1800,202,-92
51.98705,5.00833,1800,203,-111
51.98710,5.00538,800,101,-95
51.98710,5.00538,800,102,-116
51.98710,5.00538,800,103,-119
51.98710,5.00538,1800,202,-96
51.98710,5.00538,1800,203,-115
51.98679,5.00271,800,101,-107
51.98679,5.00271,800,103,-117
51.98679,5.00271,1800,202,-101
51.98679,5.00271,1800,203,-120
51.98607,5.00000,800,101,-119
51.98607,5.00000,1800,202,-114
51.98622,4.99717,800,101,-108
51.98622,4.99717,800,102,-117
51.98622,4.99717,800,103,-109
51.98622,4.99717,1800,201,-114
51.98622,4.99717,1800,202,-110
51.98622,4.99717,1800,203,-111
51.98622,4.99425,800,101,-108
51.98622,4.99425,800,102,-110
51.98622,4.99425,800,103,-98
51.98622,4.99425,1800,201,-111
51.98622,4.99425,1800,202,-102
51.98622,4.99425,1800,203,-96
51.98735,4.99187,800,101,-114
51.98735,4.99187,800,102,-119
51.98735,4.99187,800,103,-99
51.98735,4.99187,1800,201,-118
51.98735,4.99187,1800,202,-112
51.98735,4.99187,1800,203,-100
51.98748,4.98882,800,101,-120
51.98748,4.98882,800,102,-117
51.98748,4.98882,800,103,-97
51.98748,4.98882,1800,201,-112
51.98748,4.98882,1800,202,-119
51.98748,4.98882,1800,203,-94
51.98792,4.98574,800,101,-117
51.98792,4.98574,800,102,-114
51.98792,4.98574,800,103,-92
51.98792,4.98574,1800,201,-119
51.98792,4.98574,1800,202,-115
51.98792,4.98574,1800,203,-94
51.98954,4.98404,800,101,-110
51.98954,4.98404,800,102,-113
51.98954,4.98404,800,103,-89
51.98954,4.98404,1800,201,-110
51.98954,4.98404,1800,202,-116
51.98954,4.98404,1800,203,-93
51.99064,4.98163,800,101,-118
51.99064,4.98163,800,102,-117
51.99064,4.98163,800,103,-93
51.99064,4.98163,1800,201,-115
51.99064,4.98163,1800,202,-116
51.99064,4.98163,1800,203,-88
51.99185,4.97913,800,101,-114
51.99185,4.97913,800,102,-116
51.99185,4.97913,800,103,-87
51.99185,4.97913,1800,201,-115
51.99185,4.97913,1800,202,-112
51.99185,4.97913,1800,203,-90
51.99371,4.97827,800,101,-116
51.99371,4.97827,800,102,-117
51.99371,4.97827,800,103,-95
51.99371,4.97827,1800,201,-110
51.99371,4.97827,1800,202,-117
51.99371,4.97827,1800,203,-88
51.99531,4.97655,800,101,-120
51.99531,4.97655,800,103,-96
51.99531,4.97655,1800,203,-94
51.99730,4.97702,800,101,-114
51.99730,4.97702,800,102,-105
51.99730,4.97702,800,103,-83
51.99730,4.97702,1800,201,-108
51.99730,4.97702,1800,202,-111
51.99730,4.97702,1800,203,-83
51.99902,4.97483,800,101,-117
51.99902,4.97483,800,102,-113
51.99902,4.97483,800,103,-97
51.99902,4.97483,1800,201,-111
51.99902,4.97483,1800,203,-90
52.00092,4.97614,800,101,-112
52.00092,4.97614,800,102,-107
52.00092,4.97614,800,103,-93
52.00092,4.97614,1800,201,-107
52.00092,4.97614,1800,202,-114
52.00092,4.97614,1800,203,-91
52.00283,4.97588,800,101,-115
52.00283,4.97588,800,102,-98
52.00283,4.97588,800,103,-82
52.00283,4.97588,1800,201,-98
52.00283,4.97588,1800,202,-110
52.00283,4.97588,1800,203,-84
52.00502,4.97489,800,102,-104
52.00502,4.97489,800,103,-96
52.00502,4.97489,1800,201,-107
52.00502,4.97489,1800,203,-97
52.00713,4.97539,800,101,-114
52.00713,4.97539,800,102,-99
52.00713,4.97539,800,103,-88
52.00713,4.97539,1800,201,-97
52.00713,4.97539,1800,202,-113
52.00713,4.97539,1800,203,-90
52.00862,4.97794,800,101,-100
52.00862,4.97794,800,102,-85
52.00862,4.97794,800,103,-78
52.00862,4.97794,1800,201,-82
52.00862,4.97794,1800,202,-108
52.00862,4.97794,1800,203,-82
52.01059,4.97921,800,102,-98
52.01059,4.97921,800,103,-104
52.01059,4.97921,1800,201,-103
52.01059,4.97921,1800,203,-103
52.01179,4.98202,800,101,-114
52.01179,4.98202,800,102,-94
52.01179,4.98202,800,103,-95
52.01179,4.98202,1800,201,-93
52.01179,4.98202,1800,203,-94
52.01279,4.98490,800,102,-97
52.01279,4.98490,800,103,-106
52.01279,4.98490,1800,201,-96
52.01279,4.98490,1800,202,-119
52.01279,4.98490,1800,203,-105
52.01498,4.98663,800,102,-103
52.01498,4.98663,800,103,-118
52.01498,4.98663,1800,201,-104
52.01498,4.98663,1800,203,-116
52.01514,4.99026,800,101,-117
52.01514,4.99026,800,102,-91
52.01514,4.99026,800,103,-106
52.01514,4.99026,1800,201,-92
52.01514,4.99026,1800,202,-120
52.01514,4.99026,1800,203,-110
52.01616,4.99326,800,101,-120
52.01616,4.99326,800,102,-88
52.01616,4.99326,800,103,-111
52.01616,4.99326,1800,201,-88
52.01616,4.99326,1800,203,-110
52.01730,4.99645,800,102,-95
52.01730,4.99645,800,103,-116
52.01730,4.99645,1800,201,-92
52.01730,4.99645,1800,203,-119
