# Notes

## Open questions about the spec
- **Who may sign up?** Here anyone who can reach the server, and the quotas are for each project. So one stranger can fill its memory, which took 5 seconds at 256 MB. Nobody can then save a draft, and no route removes the stranger's data. Short vetoes and changes of role go on working from a reserve, but a dozen accounts can use that up too. Sign-up by invitation would stop this, and a quota for each account wouldn't. Until then, keep the server where only people you trust can reach it.
- **How does someone get back into their account?** Here they can't. A password can't be changed or reset, and a logout ends only its own token, so a leaked password is good for ever. The owner can replace such a person on the team, though their drafts stay behind. If it's the owner's account, nobody can. The alternative is a route to change a password, and a reset by mail or by the operator.
- **Should people be asked before they're put on a team?** Here they aren't. So a stranger can crowd your list of projects, and add you again when you leave. Names aren't verified either, and "tam" can be imitated with a Cyrillic "а". Invitation codes would settle both.
- **May the owner overrule the author?** Here the owner can change anyone's role, including their own. So they can remove the author, or submit, approve and veto by themselves, each under their own name. The alternative is to fix a person's role once it's given.
- **Does "a different approved rendering" mean another entry, or other words?** Here it's another entry. Two entries with the same words are still refused if their scopes overlap and are equally long, so that a lookup always names one entry, and there's one entry to veto.
- **When are two terms the same?** Here case, spacing, invisible marks of layout such as a soft hyphen, and the way that an accent was typed don't count. The accent itself does, and so do punctuation, a letter's width, joiners and variation selectors, which makes "Kel'tha" and "Kel’tha" two terms. The name "Will" and the word "will" are one term, unless a team writes "Will (name)". Case follows Unicode's default rules and not the project's language, so "Straße" and "STRASSE" are one term, but the Turkish "Işık" and "IŞIK" are two.
- **Does a veto ban the words, or end the entry?** Here it ends that entry for good. The same words can be submitted again, which is how a mistaken veto is undone. They then need a new approval, and the author can veto them again.
- **Can an editor turn a rendering down, or take an approval back?** The spec gives only the author a way to end one, so here they can't. A rendering that's never approved stays submitted, and even a vetoed one counts toward the quotas, so one translator can use up a term's or a project's for good.

## Rules that must always hold
1. When I look a term up, I get the approved rendering with the narrowest scope that covers my chapter, or I'm told that there's none.
2. A lookup never ends in a tie: no two approved renderings of a term have overlapping scopes of equal length.
3. What I've vetoed never applies again, and I can veto anything that's submitted or approved.
4. Nobody else sees my drafts, and the author can't even tell that they exist.
5. Only a translator submits, only an editor approves and only an author vetoes, and what was submitted is never reworded or lost.
6. Nobody outside my project sees or changes anything in it.
7. The name on a submission, an approval or a veto is that of the person who made it.

## Other rules
- A scope includes both of its ends. Chapters are whole numbers from 0, for a prologue, to 1,000,000.
- A title, a language, a term or a rendering is one line of up to 200 characters. A note or a veto's reason has up to 2,000. One line means no control characters and not just spaces, so invisible characters and U+2028 are let through.
- A password has at least 8 characters. A token lasts 30 days, and a person's 21st ends the one that they used least recently.
- A draft is hidden from editors and other translators too.
- Someone who stops being a translator on a project can't reach their drafts there, and gets them back if they become one again. What they submitted, approved or vetoed stands.
- A project can have several people in each role, including co-authors, and any one of them can act alone.
- The owner can't leave or hand the project over, and projects and accounts can't be deleted.
- Renderings that would tie can be drafted and submitted. Only the approval is refused, and it can be tried again once the rival is vetoed.
- Approving or vetoing a rendering a second time gets 409.
- A revision has to be of the same term as the vetoed rendering, and any translator can write one.
- Drafts and renderings are listed in the order of their terms, by code point and ignoring case. A search ignores case and doesn't look in notes.
- The quotas are 1,000 projects for an owner, 1,000 people on a team, 10,000 drafts for a translator on a project, 50,000 renderings on a project and 5,000 of one term. Vetoed renderings count. Going over gets 409, and a draft that can't be submitted is kept.
