
1638888014 21690 33 2 6040
