# Notes

## Open questions about the spec
- **Does "a different approved rendering" mean another entry, or other words?** Here it's another entry. Two entries with the same words are still refused if their scopes overlap and are equally long, so that a lookup always names one entry, and there's one entry to veto.
- **When are two terms the same?** Here case, spacing and the way that an accent was typed don't count, and the accent itself does. So the name "Will" and the word "will" are one term, unless a team writes "Will (name)".
- **Does a veto ban the words, or end the entry?** Here it ends that entry for good. The same words can be submitted again, which is how a mistaken veto is undone. They then need a new approval, and the author can veto them again.
- **Can an editor turn a rendering down, or take an approval back?** The spec gives only the author a way to end one, so here they can't. A rendering that's never approved stays submitted.

## Rules that must always hold
1. When I look a term up, I get the approved rendering with the narrowest scope that covers my chapter, or I'm told that there's none.
2. A lookup never ends in a tie: no two approved renderings of a term have overlapping scopes of equal length.
3. What I've vetoed never applies again, and I can veto anything that's submitted or approved.
4. Nobody else sees my drafts, and the author can't even tell that they exist.
5. Only a translator submits, only an editor approves and only an author vetoes, and what was submitted is never reworded or lost.
6. Nobody outside my project sees or changes anything in it.
