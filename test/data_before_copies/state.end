
1567049294 5111 11 2 2772
