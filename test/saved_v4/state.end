
445838200 9643 23 2 5044
