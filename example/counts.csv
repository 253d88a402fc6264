name,Services,Industry,Government,Farming
Ashbury,60714,13272,100276,8816
Ashdale,80908,73294,7356,7066
Ashfield,27636,19518,4618,39758
Ashford,698,306,152,4958
Ashhaven,8312,3410,5492,11372
Ashridge,326,144,70,1834
Ashwood,3496,2128,1022,14084
Birchbrook,3108,1700,708,18460
Birchbury,44126,28930,5480,10726
Birchdale,6066,2490,1236,24058
Birchfield,22344,62770,2656,2728
Birchford,2588,1653,638,12085
Birchgate,10680,6518,2044,26808
Birchhaven,68679,16400,5587,4272
Birchridge,14878,4614,2228,10444
Birchton,2259,988,506,16182
Birchwood,81936,123876,6164,5164
Cedarbrook,8844,12646,1782,20058
Cedarbury,12342,5032,2494,29748
Cedardale,3632,1754,792,12694
Cedarfield,6032,2518,1256,20688
Cedarford,15784,5772,2416,15468
Cedargate,60266,17378,7261,13012
Cedarhaven,63920,24612,6260,13500
Cedarridge,3658,2798,792,23648
Cedarton,3802,1712,848,18100
Cedarwood,654,302,150,4104
Claybrook,3872,3650,788,16152
Claybury,36412,43028,3960,3142
Claydale,18887,5338,2486,6215
Clayfield,114580,117120,8122,4916
Clayford,2446,666,270,316
Claygate,27248,55380,4282,16136
Clayhaven,8350,3730,1688,23148
Clayridge,64634,22150,9998,45160
Clayton,50492,22110,6744,16126
Claywood,30916,23878,3670,13618
Elmbrook,41366,67078,4892,8882
Elmbury,272,118,58,2074
Elmdale,2444,1370,508,8940
Elmfield,11854,15076,2196,11740
Elmgate,80368,22894,142734,14958
Elmhaven,7791,6597,1497,22740
Elmridge,1212,558,270,7416
Elmton,27018,11624,4354,26662
Fairbrook,47552,52044,5364,4036
Fairbury,53488,31851,4300,2226
Fairdale,5434,2365,2360,21097
Fairfield,24942,7992,3900,24882
Fairford,114668,45042,9210,5166
Fairgate,51988,40830,4520,4046
Fairhaven,40394,40970,4040,9380
Fairridge,18300,7250,3542,25648
Fairton,15140,5950,15248,21412
Fairwood,6347,2313,1140,16716
Glenbrook,28946,17802,5338,20974
Glenbury,2964,3332,658,17090
Glendale,1540,908,350,5734
Glenfield,77816,28730,7540,5630
Glenford,22850,18144,3836,21388
Glengate,9748,3921,1684,17515
Glenhaven,60529,32496,4860,1838
Glenridge,1424,572,286,4546
Glenton,4480,2102,1032,23978
Glenwood,2726,1178,586,13564
Hazelbrook,43964,53310,3986,3728
Hazelbury,49276,90402,5570,13012
Hazeldale,1934,926,640,15564
Hazelfield,81712,30320,8502,4756
Hazelgate,1058,568,248,4214
Hazelhaven,29596,11036,4318,21374
Hazelton,40100,62552,4536,3430
Hazelwood,5084,2184,2642,17914
Ironbury,67256,30432,8018,13980
Irondale,6090,2940,1760,22756
Ironfield,55423,13316,5426,11448
Ironford,13933,3536,1210,1238
Irongate,25036,16954,4536,31712
Ironhaven,1956,1208,410,7858
Ironridge,37120,45800,4594,21672
Ironton,6836,2782,1362,19412
Millbrook,2971,1861,708,15063
Milldale,63812,21164,8756,31232
Millfield,778,462,178,5070
Millford,8868,7176,1840,31174
Millgate,124432,54234,9668,7926
Millhaven,9746,3994,1878,28798
Millridge,77286,116610,6396,6806
Millton,83236,54532,8024,4760
Millwood,100462,38592,12026,10408
Oakbrook,2444,1256,540,10216
Oakbury,1524,670,334,7128
Oakdale,47944,44897,5892,14482
Oakfield,9682,3960,1850,23634
Oakford,42340,15770,6464,23184
Oakgate,13936,5738,2386,17264
Oakhaven,16257,4210,1944,4362
Oakridge,1732,828,582,11226
Oakwood,2211,1161,445,12915
Redbrook,119682,20356,232688,8138
Redbury,29837,8948,4218,19428
Reddale,39418,35324,6016,41976
Redfield,6764,3272,1762,21384
Redford,1404,610,304,9066
Redgate,145170,54264,12416,5685
Redhaven,34622,40537,3878,6962
Redridge,124991,45112,12778,9916
Redton,10152,4526,2328,17212
Redwood,1318,652,312,9456
Stonebrook,33888,54540,4830,17154
Stonebury,1156,654,246,7204
Stonedale,30988,32786,3706,8584
Stonefield,1192,504,426,8388
Stoneford,65970,83044,7030,6630
Stonegate,7252,3556,4436,21134
Stonehaven,6208,6328,1298,17404
Stoneton,102400,33920,7542,5868
Stonewood,7880,3536,1702,25050
Westbrook,11756,4372,8294,28264
Westbury,1244,604,284,7718
Westdale,6046,3394,1405,16373
Westfield,4316,3514,898,16316
Westford,61850,50936,6594,16546
Westgate,1792,908,432,14888
Westhaven,111918,35448,11860,16956
Westridge,22200,8396,3926,27581
Westton,37702,11362,45330,15088
Westwood,77436,33538,8336,14450
