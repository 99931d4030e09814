customer,product,yen
C1,lng,500
C2,coffee,20
C1,lng,-70
C3,lng,45
C3,coffee,9
