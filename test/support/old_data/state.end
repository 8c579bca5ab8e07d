
835536280 6373 11 2 4341
