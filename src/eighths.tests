expect [0, 3, 8, 20].map(eighths => format(eighths)) == ["0", "3/8", "1", "2 4/8"]
