
2457637316 25824 44 2 5773
