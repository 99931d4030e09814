id,name,kind
C1,Rheinwerk AG,trade
C2,Maas Logistiek BV,trade
C3,Elbe Roesterei GmbH,trade
C4,Kaito Europe BV,affiliate
C5,Stadtwerke Nord,public
