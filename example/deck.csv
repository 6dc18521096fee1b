position,trough
A1,Deep
A2,Low profile
B1,Deep
B2,Low profile
