expect [0, 1, 25, 26].map(index => label(:trade(index))) == ["A", "B", "Z", "A2"]
