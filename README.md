# audience

A theta sketch that estimates how campaign audiences overlap, and which campaign adds the most new reach.
