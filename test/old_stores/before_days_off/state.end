
701665750 21161 35 2 5812
