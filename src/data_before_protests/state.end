
1694597258 15415 16 3 9399
