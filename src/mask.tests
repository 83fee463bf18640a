expect header(12, 6) == "P5\n12 6\n2\n"
expect encode([:kept, :left_alone, :filled, :kept]) == [0, 2, 1, 0]
