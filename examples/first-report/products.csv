id,division
lng,Energy
coffee,Food
