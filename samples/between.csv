tests,seeds_per_test,rate_from,rate_to,max_gap
2,400,90,100,4
2,400,80,89,5
3,400,90,100,4.5
3,400,80,89,6
