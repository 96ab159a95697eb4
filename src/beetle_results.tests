expect rival("A", ["B", "A", "B", "C", "B"]) == "B"
expect rival("A", ["B", "B"]) is none
expect rival("A", ["B", "B", "B", "A", "A", "C"]) is none
expect rival("A", ["A", "A", "A"]) is none
