# Cart Ergonomic Picture Sheets

A command that checks a plan for loading picking carts. SPEC.md says what it will do.
