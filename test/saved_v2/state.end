
1078693165 11272 30 2 4884
