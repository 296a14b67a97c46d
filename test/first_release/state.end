
2795149245 13033 22 2 4685
