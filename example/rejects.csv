part,reject_percent
RES-10K-0402,0.8
CAP-100N-0402,1.2
CAP-10U-0805,0.3
LED-GRN-0603,2.5
MCU-QFN48,0.05
CONN-USB-C,0.1
IND-4U7-1210,0.4
