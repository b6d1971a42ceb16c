# Settings Down the Tree

A survey of keyboard definition folders. SPEC.md has the brief.
