main