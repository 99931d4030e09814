id,unit,note
tea,food,green
rice,food,short
oil,fuel,light
