
2123573248 18759 32 2 4748
