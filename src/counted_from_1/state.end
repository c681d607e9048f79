
3102125312 5871 23 2 3921
