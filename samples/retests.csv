lot,test,tray,sown,sprouted
Wheat-12,1,1,100,88
Wheat-12,1,2,100,92
Wheat-12,1,3,100,89
Wheat-12,1,4,100,91
Oats-7,1,1,100,95
Oats-7,1,2,100,78
Oats-7,1,3,100,88
Oats-7,1,4,100,90
Barley-5,1,1,100,90
Barley-5,1,2,100,72
Barley-5,1,3,100,80
Barley-5,1,4,100,82
Oats-7,2,1,100,89
Oats-7,2,2,100,91
Oats-7,2,3,100,87
Oats-7,2,4,100,89
Barley-5,2,1,100,92
Barley-5,2,2,100,90
Barley-5,2,3,100,93
Barley-5,2,4,100,91
Barley-5,3,1,100,89
Barley-5,3,2,100,91
Barley-5,3,3,100,88
Barley-5,3,4,100,90
