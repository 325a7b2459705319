
1282743957 15933 26 2 4771
