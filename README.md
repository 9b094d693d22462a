# Mushrooms on the Touchline

A command that writes a stained glass football pitch as an SVG. SPEC.md has the idea.
