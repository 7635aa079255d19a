slot,part,remaining
F01,RES-10K-0402,4200
F02,CAP-100N-0402,310
F03,CAP-10U-0805,56
F04,LED-GRN-0603,57
F05,MCU-QFN48,29
F06,CONN-USB-C,1400
F07,RES-0R-0603,9000
F08,IND-4U7-1210,480
