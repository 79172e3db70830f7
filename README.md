# Letters From Kilwa

A trading game in a web page, written in Stet. SPEC.md has the brief.
