customer,product,amount
bo,rice,1
cy,oil,2
ann,rice,3
bo,tea,4
cy,rice,5
ann,oil,6
bo,rice,7
cy,tea,8
ann,rice,9
bo,oil,-10
cy,rice,11
ann,tea,12
bo,rice,13
cy,oil,14
ann,rice,15
bo,tea,16
cy,rice,17
ann,oil,18
bo,rice,19
cy,tea,-20
