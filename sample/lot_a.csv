part,VREF,IDD_ACTIVE,IDD_SLEEP,VOUT_3V3,OSC_FREQ,PSRR_1KHZ
A1,1.1991,11.08,1.84,3.319,15.963,63.2
A2,1.2039,11.03,2.19,3.330,16.016,63.8
A3,1.1942,11.27,2.04,3.335,15.932,60.7
A4,1.1969,10.54,1.99,3.324,16.021,62.5
A5,1.2011,11.02,1.71,3.359,16.022,65.4
A6,1.1978,10.39,1.80,3.323,16.025,63.9
A7,1.1984,10.27,1.75,3.349,15.968,63.9
A8,1.2015,9.98,1.91,3.351,15.919,63.0
A9,1.1996,10.35,2.04,3.324,15.941,64.8
A10,1.2023,11.32,2.30,3.332,16.005,61.4
A11,1.2022,10.46,1.77,3.300,15.961,62.7
A12,1.2045,9.68,1.49,3.330,16.058,64.4
A13,1.1934,9.41,2.00,3.310,15.955,65.1
A14,1.2039,10.89,1.97,3.334,16.064,64.5
A15,1.2018,11.10,1.46,3.351,16.038,64.3
A16,1.1931,10.45,2.14,3.289,15.993,65.1
A17,1.1954,11.69,2.05,3.322,16.013,64.5
A18,1.2004,11.43,1.71,3.317,16.042,63.5
A19,1.1969,11.32,2.31,3.316,15.945,63.3
A20,1.1995,10.64,2.29,3.304,16.050,61.5
A21,1.1972,11.15,2.22,3.342,16.014,63.7
A22,1.2005,11.12,1.85,3.331,16.023,63.5
A23,1.2027,11.11,2.46,3.331,15.983,62.9
A24,1.2000,11.31,1.81,3.333,16.073,59.4
A25,1.1961,10.93,2.01,3.330,15.983,64.5
