pole,fed_from,lat,lon,rating_kmh,customers
East,,13.5800,124.2000,,0
A1,East,13.5892,124.2126,210,0
A2,A1,13.5989,124.2290,210,0
A3,A2,13.6067,124.2481,210,0
A4,A3,13.6194,124.2676,210,40
A5,A4,13.6310,124.2819,210,0
A6,A5,13.6392,124.3013,180,40
A7,A6,13.6471,124.3131,180,110
A8,A7,13.6600,124.3300,210,931
A9,A8,13.6783,124.3361,180,40
A10,A9,13.6948,124.3452,210,0
A11,A10,13.7108,124.3499,210,40
A12,A11,13.7275,124.3566,210,25
A13,A12,13.7437,124.3663,210,110
A14,A13,13.7647,124.3712,210,12
A15,A14,13.7800,124.3800,210,541
A16,A15,13.7965,124.3751,210,25
A17,A16,13.8149,124.3659,180,40
A18,A17,13.8302,124.3543,210,70
A19,A18,13.8513,124.3493,210,0
A20,A19,13.8622,124.3390,210,70
A21,A20,13.8868,124.3311,210,40
A22,A21,13.9000,124.3200,210,1090
A23,A22,13.9136,124.3044,210,12
A24,A23,13.9308,124.2969,180,110
A25,A24,13.9487,124.2798,210,110
A26,A25,13.9681,124.2726,210,12
A27,A26,13.9829,124.2614,210,12
A28,A27,14.0012,124.2422,210,25
A29,A28,14.0150,124.2286,210,0
A30,A29,14.0300,124.2200,210,673
B1,East,13.5842,124.1785,190,12
B2,B1,13.5868,124.1609,190,110
B3,B2,13.5897,124.1430,190,0
B4,B3,13.5957,124.1191,190,70
B5,B4,13.5965,124.0992,190,0
B6,B5,13.6000,124.0800,190,727
B7,B6,13.6160,124.0755,190,0
B8,B7,13.6409,124.0732,160,12
B9,B8,13.6572,124.0730,190,25
B10,B9,13.6798,124.0703,190,12
B11,B10,13.6998,124.0702,190,25
B12,B11,13.7200,124.0700,190,1001
B13,B12,13.7337,124.0811,190,40
B14,B13,13.7565,124.0883,190,0
B15,B14,13.7763,124.0954,190,12
B16,B15,13.7901,124.1033,190,12
B17,B16,13.8078,124.1097,190,0
B18,B17,13.8259,124.1173,190,0
B19,B18,13.8449,124.1250,190,0
B20,B19,13.8600,124.1300,190,764
B21,B20,13.8823,124.1241,190,0
B22,B21,13.9037,124.1181,190,40
B23,B22,13.9236,124.1118,190,12
B24,B23,13.9398,124.1058,190,0
B25,B24,13.9627,124.1013,190,40
B26,B25,13.9811,124.0984,190,110
B27,B26,14.0000,124.0900,160,1095
C1,A16,13.7949,124.3570,160,0
C2,C1,13.7935,124.3360,130,70
C3,C2,13.7905,124.3215,160,70
C4,C3,13.7954,124.3008,130,40
C5,C4,13.7919,124.2790,160,110
C6,C5,13.7900,124.2600,160,619
C7,C6,13.8012,124.2452,130,70
C8,C7,13.8139,124.2276,160,25
C9,C8,13.8180,124.2133,160,0
C10,C9,13.8300,124.2000,160,967
West,,13.3000,123.7200,,0
D1,West,13.3144,123.7086,200,70
D2,D1,13.3305,123.7011,200,40
D3,D2,13.3439,123.6868,200,40
D4,D3,13.3597,123.6716,200,110
D5,D4,13.3749,123.6654,200,0
D6,D5,13.3919,123.6535,200,0
D7,D6,13.4111,123.6453,200,110
D8,D7,13.4227,123.6333,170,0
D9,D8,13.4400,123.6200,200,357
D10,D9,13.4588,123.6083,200,40
D11,D10,13.4696,123.5953,200,12
D12,D11,13.4866,123.5855,200,0
D13,D12,13.5034,123.5731,200,12
D14,D13,13.5121,123.5545,200,25
D15,D14,13.5314,123.5444,200,0
D16,D15,13.5473,123.5357,200,12
D17,D16,13.5600,123.5200,200,1049
D18,D17,13.5820,123.5225,200,0
D19,D18,13.6039,123.5341,200,0
D20,D19,13.6240,123.5364,200,25
D21,D20,13.6385,123.5446,200,12
D22,D21,13.6597,123.5502,170,40
D23,D22,13.6810,123.5544,200,40
D24,D23,13.7000,123.5600,170,768
D25,D24,13.7072,123.5775,200,0
D26,D25,13.7074,123.6033,200,110
D27,D26,13.7112,123.6203,200,12
D28,D27,13.7176,123.6367,200,25
D29,D28,13.7175,123.6632,170,70
D30,D29,13.7251,123.6824,200,0
D31,D30,13.7258,123.6981,170,110
D32,D31,13.7307,123.7204,200,0
D33,D32,13.7370,123.7363,200,12
D34,D33,13.7400,123.7600,200,524
D35,D34,13.7467,123.7802,200,12
D36,D35,13.7514,123.7974,200,25
D37,D36,13.7611,123.8163,200,0
D38,D37,13.7633,123.8375,170,40
D39,D38,13.7654,123.8626,200,25
D40,D39,13.7747,123.8831,200,25
D41,D40,13.7800,123.9000,200,930
E1,West,13.2831,123.7247,170,110
E2,E1,13.2639,123.7284,170,12
E3,E2,13.2419,123.7266,140,70
E4,E3,13.2213,123.7305,170,0
E5,E4,13.2008,123.7358,170,12
E6,E5,13.1773,123.7367,140,0
E7,E6,13.1600,123.7400,170,973
E8,E7,13.1427,123.7525,170,12
E9,E8,13.1298,123.7700,170,0
E10,E9,13.1172,123.7817,170,40
E11,E10,13.0992,123.7963,170,0
E12,E11,13.0860,123.8117,140,12
E13,E12,13.0720,123.8313,170,110
E14,E13,13.0541,123.8436,170,40
E15,E14,13.0400,123.8600,170,606
E16,E15,13.0341,123.8831,170,110
E17,E16,13.0245,123.9000,170,70
E18,E17,13.0143,123.9227,170,110
E19,E18,13.0072,123.9424,170,110
E20,E19,12.9983,123.9567,170,70
E21,E20,12.9875,123.9768,140,70
E22,E21,12.9800,124.0000,170,403
E23,E22,12.9895,124.0168,170,25
E24,E23,13.0060,124.0310,140,40
E25,E24,13.0162,124.0494,170,70
E26,E25,13.0236,124.0706,140,12
E27,E26,13.0409,124.0857,170,70
E28,E27,13.0519,124.1012,170,25
E29,E28,13.0600,124.1200,140,706
F1,E8,13.1439,123.7319,150,70
F2,F1,13.1385,123.7075,150,25
F3,F2,13.1395,123.6877,150,70
F4,F3,13.1411,123.6660,150,12
F5,F4,13.1386,123.6485,120,40
F6,F5,13.1390,123.6197,150,0
F7,F6,13.1443,123.6007,150,25
F8,F7,13.1400,123.5800,150,731
F9,F8,13.1536,123.5596,150,12
F10,F9,13.1582,123.5419,150,40
F11,F10,13.1732,123.5274,150,25
F12,F11,13.1836,123.5115,120,0
F13,F12,13.1871,123.4913,150,70
F14,F13,13.1987,123.4736,150,110
F15,F14,13.2070,123.4609,150,25
F16,F15,13.2200,123.4400,150,893
G1,West,13.2970,123.7389,180,110
G2,G1,13.2953,123.7582,180,12
G3,G2,13.2870,123.7835,150,70
G4,G3,13.2845,123.7985,180,12
G5,G4,13.2849,123.8231,180,110
G6,G5,13.2767,123.8430,180,70
G7,G6,13.2755,123.8564,180,0
G8,G7,13.2700,123.8800,180,1223
G9,G8,13.2626,123.9034,180,25
G10,G9,13.2618,123.9183,180,25
G11,G10,13.2626,123.9381,180,70
G12,G11,13.2549,123.9614,180,12
G13,G12,13.2485,123.9777,150,70
G14,G13,13.2479,123.9996,180,25
G15,G14,13.2433,124.0171,180,110
G16,G15,13.2400,124.0400,180,485
G17,G16,13.2481,124.0572,180,12
G18,G17,13.2630,124.0724,180,70
G19,G18,13.2690,124.0887,180,0
G20,G19,13.2806,124.1055,150,12
G21,G20,13.2910,124.1262,180,40
G22,G21,13.3000,124.1400,180,855
