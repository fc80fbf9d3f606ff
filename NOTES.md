# Notes

## Open questions about the spec
- **Are two yukata "different garments"?** Taken as yes: a garment is one physical piece. Otherwise a beginner, who may only sew the first pattern, could never earn a second garment's evidence.
- **Which sewing of a resewn part counts?** Taken as the latest unaided one, even if an earlier one scored higher. Sewing with help neither adds evidence nor takes any away.
- **Can mastery lapse?** Taken as yes, since the grid is "based on recent unaided work". A student keeps the right to repeat any pattern that they've begun.
- **How many garments and fabrics, how recent, and what passes?** The spec gives no numbers, so the school sets them.
- **Does the time taken affect mastery?** Taken as no. It's recorded and shown.

## Rules that must always hold
1. I've mastered a skill exactly when I have recent, passing, unaided work in it on the required number of different garments and of different fabrics.
2. Resewing a part never gives me a second piece of evidence.
3. High marks in one skill never make up for a required skill that I'm missing.
4. Nobody moves on to a new kind of garment before they're ready, and nobody who is ready is held back.
5. Everyone in my lesson group shares its weakness, the group is small, and if I have a weakness I'm in exactly one group.
6. No other student sees my work, and no student can change a mark.
7. A mark is never rewritten or lost. A mistaken one is withdrawn, and stays on record.
