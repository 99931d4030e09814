id,division
lng,Energy
ammonia,Energy
copper,Metals
nickel,Metals
coffee,Food
