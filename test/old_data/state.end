
2222231608 34868 34 2 5943
