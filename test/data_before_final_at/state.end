
2059986943 8653 14 2 4544
