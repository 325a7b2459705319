
1583581123 9154 12 3 5775
