# roundtrips
Nodes learn positions in an imaginary space from occasional pings, and then predict delays to
machines that they have never contacted. SPEC.md has the brief, and NOTES.md has the rules.
