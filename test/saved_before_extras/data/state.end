
1551625434 3100 5 3 2970

