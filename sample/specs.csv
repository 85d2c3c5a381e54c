test,min,max,unit
VREF,1.188,1.212,V
IDD_ACTIVE,,12,mA
IDD_SLEEP,,2.5,uA
VOUT_3V3,3.234,3.366,V
OSC_FREQ,15.84,16.16,MHz
PSRR_1KHZ,60,,dB
