# Just Enough Temporary Access

A help desk service that turns a list of refused actions into a low-risk set of temporary roles.
SPEC.md is the brief, and NOTES.md has the rules.
