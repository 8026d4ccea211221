trays,seeds_per_tray,rate_from,rate_to,max_gap
4,100,99,100,5
4,100,95,98,8
4,100,90,94,11
4,100,80,89,14
4,100,0,1,5
