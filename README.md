# forge
Searches for one short file whose bytes read as a maze, as the route through it and as a victory
jingle. FORMATS.md describes the formats.
