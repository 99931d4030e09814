date,product,units,yen
2026-12-14,lng,9,900000
2026-12-02,lng,10,1100000
2026-12-30,coffee,3,4500
2026-12-19,lng,2,210000
2026-12-07,coffee,12,17000
