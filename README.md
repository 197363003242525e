# Words Under the Dolphins

A game for the terminal about restoring the inscriptions of mosaic floors. SPEC.md has the brief.
