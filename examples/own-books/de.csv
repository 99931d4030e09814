Monat,Artikel,Menge,Preis netto
2026-10,lng,3,1250.40
2026-11,lng,1,999
2026-11,coffee,12,7.25
2026-11,lng,-1,1250.40
