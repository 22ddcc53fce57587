
3185619168 16113 115 2 5044
