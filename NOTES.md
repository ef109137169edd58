# Notes

## Open questions about the spec
- **Is a notch part of its pocket when looking for mix-ups?** We say yes, since a longer wrench can
  lie with its end in a shorter one's notch. Such a mix-up is reported as using the notch.
- **Does the chosen thickness also apply at the foam's edge, and inside one pocket,** as between a
  wrench's jaws? We say yes, since foam tears there too.
- **Is one notch enough for a tool?** We say yes.
- **Are two identical tools a mix-up?** We follow the spec to the letter, and report them.

## Rules that must always hold
1. Every tool goes into its own pocket, with the clearance that I chose all round it.
2. Pockets and notches leave the thickness of foam that I chose, or the thin spot is marked.
3. Every tool has a notch where my finger reaches its side, or I'm told that it can't be lifted out.
4. If a tool fits in another's pocket, however it's turned or flipped, I'm told.
5. Every mix-up that I'm shown is real: the tool lies wholly inside that pocket.
6. The template cuts exactly what was checked, at its true size.
7. My drawings aren't lost, and a file that the program can't read is never written over.
