
2461388538 2346 11 2 1737
