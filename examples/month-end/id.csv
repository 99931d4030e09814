date,product,units,yen
2026-12-11,coffee,100,140000
2026-12-01,coffee,40,58000
2026-12-18,nickel,7,2100000
2026-12-05,nickel,1.5,480000
