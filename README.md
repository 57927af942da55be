# exhibits

Gives permanent exhibit numbers to an inquiry's evidence, across offices that keep losing touch.
SPEC.md has the brief, and NOTES.md has the rules.
