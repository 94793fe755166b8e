
1357220510 44635 67 2 4717
