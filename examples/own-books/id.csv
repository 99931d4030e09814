bulan,produk,rupiah
2026-10,coffee,15750000
2026-11,coffee,8200999
2026-11,nickel,2400000000
