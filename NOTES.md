# Notes

## Open questions about the spec
None.

## Rules that must always hold
1. I've mastered a skill exactly when I have recent, passing, unaided work in it on the required number of different garments and of different fabrics.
2. Resewing a part never gives me a second piece of evidence.
3. High marks in one skill never make up for a required skill that I'm missing.
4. Nobody begins a kind of garment that's new to them with a required skill missing, or skips a pattern above their furthest step. Nobody who is ready is held back.
5. Everyone in my lesson group shares its weakness, the group is small, and if I have a weakness I'm in exactly one group.
6. No other student sees my work, and no student can change a mark.
7. A mark is never rewritten or lost. A mistaken one is withdrawn, and stays on record.
8. Adding a pattern below my furthest step never changes my next pattern, or whether I'm ready for it.
9. Progress never tells me that I need fewer garments for a skill than I really do, or more.
10. If I pass each sewing of my plan unaided, after its `wait_days` and by the day that I planned for, only its blocked skills are in my way on that day.
11. My plan never has a sewing that I could do without, or a garment that I'd be refused today.
12. No other student sees my plan.
13. Two entries that have been merged never count as two fabrics, for anyone.
14. A merge never changes how many garments count toward a skill of mine.
15. Once a mark of mine is withdrawn, no new mark of that part gets a date that the teacher didn't give.
16. No name is added that matches one already there, whichever version saved it.

## Other rules
- Two garments of one pattern are different garments.
- A resewn part's latest unaided sewing stands, even if an earlier one scored higher. Sewing with help neither adds evidence nor takes any away.
- Resewing may supply a missing fabric, and makes old evidence recent again. With two cotton garments, resewing one collar in wool makes two garments and two fabrics.
- Of two sewings of a part with the same `sewn_at`, the one that was marked last stands.
- A mark counts through exactly `recent_days` times 24 hours after `sewn_at`, which can't be in the future or before 1970.
- `more_garments` is the fewest further garments on which the skill has to be passed: the larger of `garments_needed` and `fabrics_needed`, less `garments`, and never below 0. One that's already begun can be among them. It's 0 where resewing in another fabric would be enough.
- Mastery can lapse. The student keeps the right to repeat any pattern that they've begun.
- The school sets how many garments and fabrics a skill needs, how recent they must be, and what passes. The time taken is recorded and shown, and doesn't affect mastery.
- A score equal to the pass score passes. A failure on one garment doesn't cancel a pass on another.
- Each mark names its own fabric, since a lining's may differ from the rest of the garment's.
- Withdrawing a mark lets the sewing before it stand again. A withdrawal is final, and repeating one changes nothing.
- An advance that rested on a mistaken mark can only be undone by deleting the new garment before it's marked. After that the student keeps the pattern, even if every mark is withdrawn.
- A change to a skill or a pass score applies at once, to old marks too. No garment that was begun is taken back.
- A student's furthest step is the highest among the patterns that they've begun, as the course has them now. So moving a pattern, or deleting an unmarked garment, shows at once.
- Moving a pattern later carries along everyone who has begun it, and the patterns that it passes become optional for them. The owner has accepted this, so it's settled.
- The next pattern is the one with the lowest step above their furthest, or the first of the course if they've begun nothing. A later one gets 409 `not_next`. The current garment needn't be finished first.
- A pattern below their furthest step that they've never begun is optional, and never their next. They may begin it exactly when every skill that it requires is mastered, and otherwise get 409 `skills_missing`. Beginning it leaves their next pattern as it was.
- A weakness is an unmastered skill that the next pattern requires, so a student who is ready has none. A student with no pattern above their furthest has no next pattern and isn't `is_ready`. Their weaknesses are the unmastered skills that any pattern exercises, optional ones included.
- A teacher who asks for a student's plan gets the same one as the student does.
- A plan is for the student's weaknesses as they'd stand in `days` times 24 hours, with no further work. Withdrawn marks play no part in it.
- `wait_days` is counted in 24 hours from when the plan was asked for. It's only for the sewing, so a new garment can be begun at once. An optional pattern that's open today may not be after the wait.
- A weakness is short while its `more_garments`, as of that day, exceeds the garments, begun or planned, that have its part and give it no evidence. While any is short, the plan adds a garment of the pattern with parts for the most short weaknesses, and on a tie the highest step. It chooses among the patterns that the student has begun and the optional ones that they may begin today, never their next.
- A weakness is blocked with `too_few_fabrics` if the school lists fewer fabrics than it needs, and otherwise with `no_pattern` if it's short and none of those patterns has its part. It gets no sewings and causes no new garment. Nor does the plan go after a skill that would open an optional pattern with its part.
- Every other weakness gets the larger of its `more_garments` and `more_fabrics` in sewings. Of the ways to master it with those, the plan takes the fewest changes of fabric, then the fewest resewings, then the newest garments. Planned garments are the newest, in the order chosen, and one that's left with no sewings isn't listed.
- A part's own fabric is that of its latest mark, or else of its garment's earliest, aided or not, and any other is a change. Latest and earliest go by `sewn_at`, and then by the order of marking.
- A garment with no marks takes any fabric without a change, and its sewings share one if one would do for them all, given the rest of the plan. Of equally good fabrics, the plan takes the lowest id.
- Where it's still a tie, the part whose own fabric has the highest id is the one to change, and then the newest. Garments with no marks get their fabrics in the order listed, and then the parts that change do.
- `risks_mark_id` names the part's mark that counts today, even if it will have lapsed by the day that's planned for.
- A student practices their most widely shared weakness, unless another one gives a lone student company. Someone for whom no partner can be spared gets a group of one, as does the odd one out among pairs. No two students who are left alone share a weakness.
- If just two students practice a skill, neither is moved to give a third company. So a lone student may share a weakness with one of them, and the groups don't always leave the fewest alone.
- If more practice it, one of them may be moved, even if that splits a pair. With a `size` of 2, that can leave someone else alone instead.
- An unknown query parameter gets its 400 after any 401 or 403, and before the 404 for a missing student or garment. A route that takes no query parameters ignores any that it's sent.
- `/lesson-groups` ignores a `student_id` that isn't a current student's.
- Two skills, or two fabrics, can't have names that differ only in case, character width, spaces or invisible characters. Adding such a name, or renaming a skill to one, gets 409. Any such pair that was saved earlier stays, and one of two such skills has to be renamed before it can be changed.
- Merging one fabric's entry into another applies at once, to old marks too, and can't be undone. Its work is then work in the kept fabric, in the grid, progress, plans, lesson groups and beginning a garment. No garment that was begun is taken back.
- A merge rewrites no mark. So `/garments/:id/marks` still shows the `fabric_id` that the teacher gave, while progress shows the kept fabric's. No route gives a merged entry's name.
- A merged entry isn't listed or planned, and a request that names it is refused as for an unknown fabric. Its name stays taken for as long as the kept fabric exists.
- A kept fabric that's merged into a third takes along all that was merged into it.
- A kept fabric can't be deleted if any mark, even a withdrawn one, names it or an entry that was merged into it. Otherwise deleting it frees all of their names.
- A merge of an unknown `:id` gets 404, whatever its body. Otherwise an `into` that's missing, unknown or the same as `:id` gets 400.
- A name needs at least one visible character.
- A part that has been marked can't be dropped from its pattern. A pattern that names an unknown skill gets 409.
- A closed account can't sign in or be reopened, though a request that it had just sent may still finish. Its student leaves the grid and the groups, and has no progress page or plan, but teachers still see their garments and marks. The first head's account can't be closed.
- A closed account's work can't be moved to a new one, and no account can be renamed.
- A head can replace the token of any account but the first head's, and so act in that person's name.
- Closing a head's account doesn't end the tokens that they issued. A head sees each token that they issue, so replace those when one leaves on bad terms.
- Garments and marks are numbered in order, so the gaps between a student's own ids show how many were added for others, though not for whom or with what score.
- Any teacher may mark any student's work, and withdraw any mark.
