month,eur,idr100
2026-10,162.35,0.9412
2026-11,164.5,0.9377
