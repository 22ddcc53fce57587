
3639561161 22617 91 2 4631
