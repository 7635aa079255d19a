reel,part,remaining
R-1041,RES-10K-0402,5000
R-1042,RES-10K-0402,10000
C-2210,CAP-100N-0402,10000
C-2211,CAP-100N-0402,10000
C-3307,CAP-10U-0805,3000
D-0518,LED-GRN-0603,4000
L-0077,IND-4U7-1210,2000
