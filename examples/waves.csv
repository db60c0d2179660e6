x,sin x,cos x,Taylor cubic,damped sine,x/4
0,0,1,0,0,0
0.05,0.04998,0.9988,0.04998,0.09818,0.0125
0.1,0.09983,0.995,0.09983,0.1922,0.025
0.15,0.1494,0.9888,0.1494,0.2811,0.0375
0.2,0.1987,0.9801,0.1987,0.3643,0.05
0.25,0.2474,0.9689,0.2474,0.4411,0.0625
0.3,0.2955,0.9553,0.2955,0.5109,0.075
0.35,0.3429,0.9394,0.3429,0.5733,0.0875
0.4,0.3894,0.9211,0.3893,0.6278,0.1
0.45,0.435,0.9004,0.4348,0.6742,0.1125
0.5,0.4794,0.8776,0.4792,0.7123,0.125
0.55,0.5227,0.8525,0.5223,0.7419,0.1375
0.6,0.5646,0.8253,0.564,0.7631,0.15
0.65,0.6052,0.7961,0.6042,0.7759,0.1625
0.7,0.6442,0.7648,0.6428,0.7804,0.175
0.75,0.6816,0.7317,0.6797,0.7768,0.1875
0.8,0.7174,0.6967,0.7147,0.7656,0.2
0.85,0.7513,0.66,0.7476,0.747,0.2125
0.9,0.7833,0.6216,0.7785,0.7214,0.225
0.95,0.8134,0.5817,0.8071,0.6894,0.2375
1,0.8415,0.5403,0.8333,0.6515,0.25
1.05,0.8674,0.4976,0.8571,0.6083,0.2625
1.1,0.8912,0.4536,0.8782,0.5603,0.275
1.15,0.9128,0.4085,0.8965,0.5083,0.2875
1.2,0.932,0.3624,0.912,0.4528,0.3
1.25,0.949,0.3153,0.9245,0.3945,0.3125
1.3,0.9636,0.2675,0.9338,0.3342,0.325
1.35,0.9757,0.219,0.9399,0.2725,0.3375
1.4,0.9854,0.17,0.9427,0.2101,0.35
1.45,0.9927,0.1205,0.9419,0.1476,0.3625
1.5,0.9975,0.07074,0.9375,0.08559,0.375
1.55,0.9998,0.02079,0.9294,0.0248,0.3875
1.6,0.9996,-0.0292,0.9173,-0.03424,0.4
1.65,0.9969,-0.07912,0.9013,-0.09101,0.4125
1.7,0.9917,-0.1288,0.8812,-0.145,0.425
1.75,0.984,-0.1782,0.8568,-0.1957,0.4375
1.8,0.9738,-0.2272,0.828,-0.2429,0.45
1.85,0.9613,-0.2756,0.7947,-0.286,0.4625
1.9,0.9463,-0.3233,0.7568,-0.3248,0.475
1.95,0.929,-0.3702,0.7142,-0.359,0.4875
2,0.9093,-0.4161,0.6667,-0.3886,0.5
2.05,0.8874,-0.4611,0.6141,-0.4132,0.5125
2.1,0.8632,-0.5048,0.5565,-0.4328,0.525
2.15,0.8369,-0.5474,0.4936,-0.4474,0.5375
2.2,0.8085,-0.5885,0.4253,-0.4571,0.55
2.25,0.7781,-0.6282,0.3516,-0.4618,0.5625
2.3,0.7457,-0.6663,0.2722,-0.4616,0.575
2.35,0.7115,-0.7027,0.187,-0.4568,0.5875
2.4,0.6755,-0.7374,0.096,-0.4476,0.6
2.45,0.6378,-0.7702,-0.001021,-0.4341,0.6125
2.5,0.5985,-0.8011,-0.1042,-0.4167,0.625
2.55,0.5577,-0.8301,-0.2136,-0.3957,0.6375
2.6,0.5155,-0.8569,-0.3293,-0.3714,0.65
2.65,0.472,-0.8816,-0.4516,-0.3441,0.6625
2.7,0.4274,-0.9041,-0.5805,-0.3142,0.675
2.75,0.3817,-0.9243,-0.7161,-0.2821,0.6875
2.8,0.335,-0.9422,-0.8587,-0.2482,0.7
2.85,0.2875,-0.9578,-1.008,-0.213,0.7125
2.9,0.2392,-0.971,-1.165,-0.1767,0.725
2.95,0.1904,-0.9817,-1.329,-0.1399,0.7375
3,0.1411,-0.99,-1.5,-0.1028,0.75
3.05,0.09146,-0.9958,-1.679,-0.06591,0.7625
3.1,0.04158,-0.9991,-1.865,-0.02956,0.775
3.15,-0.008407,-1,-2.059,0.005884,0.7875
3.2,-0.05837,-0.9983,-2.261,0.04011,0.8
3.25,-0.1082,-0.9941,-2.471,0.07281,0.8125
3.3,-0.1577,-0.9875,-2.689,0.1037,0.825
3.35,-0.2069,-0.9784,-2.916,0.1325,0.8375
3.4,-0.2555,-0.9668,-3.151,0.1591,0.85
3.45,-0.3035,-0.9528,-3.394,0.1832,0.8625
3.5,-0.3508,-0.9365,-3.646,0.2046,0.875
3.55,-0.3971,-0.9178,-3.906,0.2233,0.8875
3.6,-0.4425,-0.8968,-4.176,0.239,0.9
3.65,-0.4868,-0.8735,-4.455,0.2519,0.9125
3.7,-0.5298,-0.8481,-4.742,0.2618,0.925
3.75,-0.5716,-0.8206,-5.039,0.2687,0.9375
3.8,-0.6119,-0.791,-5.345,0.2727,0.95
3.85,-0.6506,-0.7594,-5.661,0.2738,0.9625
3.9,-0.6878,-0.7259,-5.986,0.2721,0.975
3.95,-0.7232,-0.6907,-6.322,0.2677,0.9875
4,-0.7568,-0.6536,-6.667,0.2608,1
4.05,-0.7885,-0.615,-7.022,0.2514,1.012
4.1,-0.8183,-0.5748,-7.387,0.2398,1.025
4.15,-0.846,-0.5332,-7.762,0.2262,1.038
4.2,-0.8716,-0.4903,-8.148,0.2107,1.05
4.25,-0.895,-0.4461,-8.544,0.1936,1.062
4.3,-0.9162,-0.4008,-8.951,0.1752,1.075
4.35,-0.9351,-0.3545,-9.369,0.1555,1.087
4.4,-0.9516,-0.3073,-9.797,0.1349,1.1
4.45,-0.9658,-0.2594,-10.24,0.1137,1.113
4.5,-0.9775,-0.2108,-10.69,0.09196,1.125
4.55,-0.9868,-0.1617,-11.15,0.07002,1.137
4.6,-0.9937,-0.1122,-11.62,0.0481,1.15
4.65,-0.9981,-0.06235,-12.11,0.02642,1.163
4.7,-0.9999,-0.01239,-12.6,0.005172,1.175
4.75,-0.9993,0.0376,-13.11,-0.01543,1.188
4.8,-0.9962,0.0875,-13.63,-0.0352,1.2
4.85,-0.9905,0.1372,-14.16,-0.05396,1.212
4.9,-0.9825,0.1865,-14.71,-0.07157,1.225
4.95,-0.9719,0.2354,-15.26,-0.08787,1.238
5,-0.9589,0.2837,-15.83,-0.1028,1.25
5.05,-0.9435,0.3312,-16.41,-0.1161,1.262
5.1,-0.9258,0.378,-17.01,-0.1279,1.275
5.15,-0.9058,0.4238,-17.62,-0.1379,1.288
5.2,-0.8835,0.4685,-18.23,-0.1463,1.3
5.25,-0.8589,0.5121,-18.87,-0.1529,1.312
5.3,-0.8323,0.5544,-19.51,-0.1577,1.325
5.35,-0.8035,0.5953,-20.17,-0.1608,1.337
5.4,-0.7728,0.6347,-20.84,-0.1621,1.35
5.45,-0.7401,0.6725,-21.53,-0.1618,1.363
5.5,-0.7055,0.7087,-22.23,-0.1599,1.375
5.55,-0.6692,0.743,-22.94,-0.1564,1.387
5.6,-0.6313,0.7756,-23.67,-0.1514,1.4
5.65,-0.5917,0.8061,-24.41,-0.1451,1.413
5.7,-0.5507,0.8347,-25.17,-0.1375,1.425
5.75,-0.5083,0.8612,-25.93,-0.1288,1.438
5.8,-0.4646,0.8855,-26.72,-0.119,1.45
5.85,-0.4198,0.9076,-27.52,-0.1084,1.462
5.9,-0.3739,0.9275,-28.33,-0.09704,1.475
5.95,-0.3271,0.945,-29.16,-0.08506,1.488
6,-0.2794,0.9602,-30,-0.07262,1.5
