# Notes

## Open questions about the spec
None.

## Rules that must always hold
1. I've mastered a skill exactly when I have recent, passing, unaided work in it on the required number of different garments and of different fabrics.
2. Resewing a part never gives me a second piece of evidence.
3. High marks in one skill never make up for a required skill that I'm missing.
4. Nobody begins a kind of garment that's new to them with a required skill missing, or skips a pattern above their furthest step. Nobody who is ready is held back.
5. Everyone in my lesson group shares its weakness, the group is small, and if I have a weakness I'm in exactly one group.
6. No other student sees my work, and no student can change a mark.
7. A mark is never rewritten or lost. A mistaken one is withdrawn, and stays on record.
8. Adding a pattern below my furthest step never changes my next pattern, or whether I'm ready for it.
9. Progress never tells me that I need fewer garments for a skill than I really do, or more.
10. If I pass each sewing of my plan unaided, after its `wait_days` and by the day that I planned for, only its blocked skills are in my way on that day.
11. My plan never has a sewing that I could do without, or a garment that I'd be refused today.
12. No other student sees my plan.
13. Two entries that have been merged never count as two fabrics, for anyone.
14. A merge never changes how many garments count toward a skill of mine.
15. Once a mark of mine is withdrawn, no new mark of that part gets a date that the teacher didn't give.
16. No name is added that matches one already there, whichever version saved it.

## Other rules
These add to SPEC.md and README.md.

### Evidence
- Two garments of one pattern are different garments, and a failure on one doesn't cancel a pass on another. A score equal to the pass score passes, and the time taken plays no part.
- A part's latest unaided sewing stands even if an earlier one scored higher, and sewing with help changes nothing. Latest and earliest go by `sewn_at`, and then by the order of marking.
- Each mark names its own fabric, so resewing may supply a missing fabric, as well as make old evidence recent again.
- A mark counts through exactly `recent_days` times 24 hours after `sewn_at`, which can't be in the future or before 1970.
- Any teacher may mark any student's work, and withdraw any mark. Withdrawing one lets the sewing before it stand again, and withdrawing it twice changes nothing.

### The course
- A change to a skill, a pass score, a pattern or the fabrics applies at once, to old marks too. Neither that nor a lapse of mastery takes back a garment that was begun.
- A student's furthest step is the highest among the patterns that they've begun, as the course has them now, and they needn't have finished that garment. So moving a pattern later carries along everyone who has begun it, and the patterns that it passes become optional for them. Someone who has begun nothing starts at the first pattern, and someone with no next pattern isn't `is_ready`.
- An advance that rested on a mistaken mark can only be undone by deleting the new garment before it's marked. After that the student keeps the pattern, even if every mark is withdrawn.
- A part that has been marked can't be dropped from its pattern. A pattern that names an unknown skill gets 409.

### Plans
- `days` and `wait_days` are counted in 24 hours from when the plan was asked for. `wait_days` is only for the sewing, so a new garment is best begun at once: an optional pattern that's open today may not be after the wait.
- A weakness is short while its `more_garments`, as of the day that's planned for, exceeds the garments, begun or planned, that have its part and give it no evidence. While any is short, the plan adds a garment of the pattern with parts for the most short weaknesses, and on a tie the highest step. It chooses among the patterns that the student has begun and the optional ones that they may begin today.
- A blocked weakness causes no new garment. Nor does the plan go after a skill that would open an optional pattern with its part.
- Of the ways to master a weakness in the fewest sewings, the plan takes the fewest changes of fabric, then the fewest resewings, then the newest garments. Planned garments are the newest, in the order chosen, and a garment with no sewings isn't listed.
- A part's own fabric is that of its latest mark, or else of its garment's earliest, aided or not, and any other is a change. A garment with no marks takes any fabric without a change, and its sewings share one if one would do for them all, given the rest of the plan.
- Of equally good fabrics, the plan takes the lowest id. Where it's still a tie, the part whose own fabric has the highest id is the one to change, and then the newest. Garments with no marks get their fabrics in the order listed, and then the parts that change do.

### Lesson groups
- A student practices their most widely shared weakness, unless another one gives a lone student company. Nobody is moved for that out of a skill that just two students practice, so the groups don't always leave the fewest alone. If more practice it, one may be moved even if that splits a pair, which with a `size` of 2 can leave someone else alone instead. Whoever is left gets a group of one.
- `/lesson-groups` ignores a `student_id` that isn't a current student's.

### Names and merging
- A name needs at least one visible character. Adding a skill or a fabric, or renaming a skill, gets 409 if the name differs from another's only in case, character width, spaces or invisible characters.
- Any such pair that was saved earlier stays. A `PUT` that keeps a skill's exact name isn't a rename, so one of two such skills can be changed as it is, and the other gets 409 until it's renamed.
- No route gives a merged entry's name, and a request that names the entry is refused as for an unknown fabric. It follows the kept fabric into any later merge, and is deleted with it, which frees both names. The kept fabric can't be deleted if any mark, even a withdrawn one, names either.
- A merge of an unknown `:id` gets 404, whatever its body. Otherwise an `into` that's missing, unknown or the same as `:id` gets 400.

### Accounts and requests
- A closed account can't sign in or be reopened, though a request that it had just sent may still finish. Its student leaves the grid and the groups, and has no progress page or plan. Teachers still see their garments and marks, which can't be moved to a new account.
- No account can be renamed, and the first head's can't be closed.
- A head can replace the token of any account but the first head's, and sees the new one, so can act in that person's name. Closing a head's account doesn't end the tokens that they issued, so replace those when one leaves on bad terms.
- Garments and marks are numbered in order, so the gaps between a student's own ids show how many were added for others, though not for whom or with what score.
- An unknown query parameter gets its 400 after any 401 or 403, and before the 404 for a missing student or garment.
