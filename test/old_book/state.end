
1298366769 22837 41 2 4819
