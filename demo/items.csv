id,attempts,cap
ch_1001,1,4
ch_1002,2,4
ch_1003,4,4
broke_1004,1,3
broke_1005,1,12
stolen_1006,1,4
