
1116706320 26671 46 2 5350
