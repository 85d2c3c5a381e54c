test,repeatability
VREF,0.0008
IDD_ACTIVE,0.15
IDD_SLEEP,0.2
VOUT_3V3,0.006
OSC_FREQ,0.005
PSRR_1KHZ,0.8
