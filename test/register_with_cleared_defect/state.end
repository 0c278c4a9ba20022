
2519365092 2576 7 2 2197
