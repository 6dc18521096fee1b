trough,capacity_nl,dead_volume_nl
Low profile,25000000,1200000
Deep,100000000,4000000
