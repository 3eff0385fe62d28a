// Moves invented students through a curriculum, and reports what delays their graduation.
