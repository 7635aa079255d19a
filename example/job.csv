slot,picks_per_board
F01,12
F02,11
F03,2
F04,2
F05,1
F06,1
F08,1
