
3215214020 11255 16 2 5528
