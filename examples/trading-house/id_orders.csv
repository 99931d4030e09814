order,customer,product,status,yen
J100,PT Bumi Logam,nickel,canceled,52000000
J101,PT Sinar Laut,ammonia,booked,57400000
J102,PT Bumi Logam,ammonia,canceled,89600000
J103,CV Kopi Gayo,copper,booked,37900000
J104,CV Kopi Gayo,nickel,canceled,16600000
J105,PT Sinar Laut,ammonia,booked,68600000
J106,PT Sinar Laut,lng,booked,61500000
J107,PT Sinar Laut,copper,booked,16100000
J108,PT Bumi Logam,coffee,booked,59100000
J109,PT Bumi Logam,ammonia,booked,53900000
J110,CV Kopi Gayo,lng,booked,90300000
J111,CV Kopi Gayo,coffee,booked,42000000
J112,PT Bumi Logam,lng,booked,42200000
J113,PT Sinar Laut,ammonia,booked,22500000
J114,PT Bumi Logam,ammonia,booked,62700000
J115,PT Sinar Laut,lng,booked,16600000
J116,CV Kopi Gayo,lng,canceled,64000000
J117,PT Sinar Laut,lng,canceled,64000000
J118,PT Bumi Logam,ammonia,booked,36700000
J119,CV Kopi Gayo,copper,booked,13000000
J120,PT Bumi Logam,nickel,booked,33100000
J121,PT Sinar Laut,ammonia,booked,36200000
J122,CV Kopi Gayo,copper,booked,72000000
J123,PT Sinar Laut,coffee,booked,55200000
J124,PT Bumi Logam,ammonia,booked,94800000
J125,PT Sinar Laut,coffee,booked,67000000
J126,PT Sinar Laut,copper,booked,94200000
J127,PT Sinar Laut,copper,booked,55700000
J128,CV Kopi Gayo,coffee,booked,24000000
J129,CV Kopi Gayo,ammonia,canceled,84900000
