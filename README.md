# Otzar

A catalog for a study library, as a web page written in Stet. SPEC.md has the brief.
