
4053607571 14022 8 4 10969
