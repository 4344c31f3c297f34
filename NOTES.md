# Notes

## Open questions
- **Is `1,250` a decimal or a thousand?** The spec only speaks of decimal commas, but a wrong guess is off by a factor of 1,000. So the decimal is proposed, and such a number waits for review until the editor has confirmed one with the same mark, for that field and group.
- **Does a pattern that finds nothing disagree with one that finds a value?** Here it does, so the field is left for review.

## Rules that must always hold
1. Every pattern in use gives my answer for every example that I confirmed in its product group.
2. A field is filled in only if all of those patterns give the same value. If they disagree, it's left for me to review.
3. A measurement is never rounded, whatever its decimal mark or metric unit.
4. Nothing that my catalog already says is changed or lost.
5. An answer that the screen has accepted is saved, and is what gets exported.
6. While patterns disagree about a description that I haven't skipped, that's what I'm asked about next.
