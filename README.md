# Engrave the Signet

A puzzle about casting a wax seal, written in Stet. SPEC.md has the brief.
