
2723381884 14641 24 2 4989
