lot,tray,sown,sprouted
Wheat-12,1,100,88
Wheat-12,2,100,92
Wheat-12,3,100,89
Wheat-12,4,100,91
Oats-7,1,100,95
Oats-7,2,100,78
Oats-7,3,100,88
Oats-7,4,100,90
Rye-3,1,100,100
Rye-3,2,100,100
Rye-3,3,100,100
Rye-3,4,100,100
Flax-9,1,100,0
Flax-9,2,100,0
Flax-9,3,100,0
Flax-9,4,100,0
Pea-4,1,50,45
Pea-4,2,50,44
