part,VREF,IDD_ACTIVE,IDD_SLEEP,VOUT_3V3,OSC_FREQ,PSRR_1KHZ
B1,1.2010,10.51,2.58,3.332,15.978,63.3
B2,1.1992,10.77,1.14,3.315,16.040,61.6
B3,1.1998,11.32,2.14,3.355,15.932,62.9
B4,1.1988,11.14,2.21,3.271,16.044,61.2
B5,1.2024,9.98,1.95,3.349,15.994,63.8
B6,1.2028,10.88,1.88,3.356,16.042,63.0
B7,1.2096,10.17,2.16,3.320,16.005,64.6
B8,1.2008,11.15,1.47,3.295,16.025,62.0
B9,1.1964,9.99,2.25,3.340,16.059,62.0
B10,1.2000,10.17,2.11,3.357,15.964,66.0
B11,1.2035,10.70,1.35,3.353,15.996,62.5
B12,1.2014,11.03,2.32,3.305,16.045,65.9
B13,1.2051,10.70,1.69,3.345,16.005,63.7
B14,1.2050,10.66,1.26,3.317,15.926,64.8
B15,1.2011,10.46,1.90,3.342,16.003,65.6
B16,1.1998,11.37,2.32,3.357,15.973,64.9
B17,1.1934,10.20,1.35,3.346,15.951,63.5
B18,1.1993,10.78,1.73,3.330,16.072,63.6
B19,1.2019,11.35,1.84,3.300,15.978,65.2
B20,1.1942,10.47,2.18,3.341,16.000,64.8
B21,1.2006,10.15,1.46,3.312,16.037,62.6
B22,1.1968,10.38,1.47,3.323,15.953,64.1
B23,1.1917,10.98,1.72,3.286,16.029,63.1
B24,1.1922,10.32,1.98,3.316,16.031,64.7
B25,1.2023,10.98,2.27,3.338,16.018,60.2
