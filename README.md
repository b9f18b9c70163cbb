# crossings

Finds where a research ship's tracks cross, and compares the depths that it measured on each pass.
