
4197822233 4591 12 2 3112
