order,customer,product,status,yen
D100,C3,ammonia,booked,6100000
D101,C1,coffee,booked,60800000
D102,C1,coffee,booked,10000000
D103,C4,nickel,booked,10400000
D104,C5,nickel,booked,59100000
D105,C1,ammonia,booked,60800000
D106,C1,coffee,booked,6200000
D107,C2,lng,booked,14800000
D108,C3,nickel,booked,13200000
D109,C5,copper,booked,71000000
D110,C2,lng,booked,66600000
D111,C2,copper,booked,74100000
D112,C1,coffee,booked,22200000
D113,C4,coffee,booked,33300000
D114,C4,coffee,canceled,38200000
D115,C3,ammonia,booked,72700000
D116,C2,lng,booked,54900000
D117,C4,copper,booked,30600000
D118,C5,lng,booked,44000000
D119,C2,copper,booked,51200000
D120,C4,lng,canceled,9100000
D121,C5,coffee,booked,84900000
D122,C3,copper,booked,62000000
D123,C4,coffee,booked,8200000
D124,C1,copper,booked,69200000
D125,C1,lng,booked,32900000
D126,C5,nickel,booked,40700000
D127,C3,lng,canceled,37500000
D128,C2,coffee,booked,7200000
D129,C2,copper,booked,26500000
