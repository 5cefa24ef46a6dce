# Notes

## Rules that must always hold
1. When I look a term up, I get the approved rendering with the narrowest scope that covers my chapter, or I'm told that there's none. A chapter's glossary and a check name that same rendering, and the glossary leaves none out. The one exception is the Greek term from the first release's data that README.md describes.
2. A lookup never ends in a tie: no two approved renderings of a term have overlapping scopes of equal length, unless the first release's data was upgraded into such a pair.
3. Only a translator submits, only an editor approves or rejects, and only an author vetoes, each under their own name. An author can veto anything that's submitted or approved. What was submitted is never reworded or lost, and what's vetoed or rejected never applies or changes again.
4. When I approve a list, every id comes back exactly once, as approved or as skipped. Nothing changes but the approved ones, which are saved together or not at all. None of them has words that the author vetoed for that term in any of its chapters.
5. Nobody else sees my drafts, and the author can't even tell that they exist. No draft, even my own, makes any difference to a chapter's glossary or to a check.
6. Nobody outside my project sees or changes anything in it.
7. With a join code set, nobody gets an account without it.
8. Wrong guesses made with my stolen token never stop me from ending it. Once I've changed my password, neither the old one nor any earlier token gets anyone in, though a read that has already begun can finish a few seconds later.
9. A check changes nothing, and my unpublished chapter reaches no file or log.
10. Curling an apostrophe, or wrapping a line beside a Han, Hiragana, Katakana or Thai character, never changes what a check finds.

## Other rules

### Accounts
- With a join code set, it's checked before anything else in the body, and a `code` that isn't text is a wrong one. With none set, `code` is ignored. Guesses at it aren't slowed.
- Names aren't verified, so "tam" can be imitated with a Cyrillic "а".
- A password has at least 8 characters. A token lasts 30 days, and a person's 21st ends the one that they used least recently.
- `same_password` is given whether or not that's the right password, and doesn't count as a guess. As at a login, case counts, and the way that an accent was typed doesn't.
- `/logout-all` ignores an `Idempotency-Key`, and isn't held to an account's 64 open calls, since a thief could use up either.

### Teams
- A project can have several people in each role, including co-authors, and any one of them can act alone.
- People are put on a team without being asked, and can be added again after they leave.
- The owner can change their own role too, so they can take each role in turn, under their own name.
- The owner can't leave or hand the project over, and projects and accounts can't be deleted. So an owner who forgets their password can't be replaced.
- Someone who stops being a translator on a project can't reach their drafts there, and gets them back if they become one again. What they submitted, approved, vetoed or rejected stands.

### Words and renderings
- A scope includes both of its ends. Chapters are whole numbers from 0, for a prologue, to 1,000,000.
- A note, or the reason for a veto or a rejection, has up to 2,000 characters.
- One line means no control characters, U+2028 or U+2029. The joiners are U+200C, U+200D and U+034F.
- An older title, language, term or text that's invisible, or has U+2028 or U+2029, can still be used and looked up. A draft with one can be submitted as it is, but a rewrite has to mend it.
- Case follows Unicode's default rules and not the project's language, so "Straße" and "STRASSE" are one term, but the Turkish "Işık" and "IŞIK" are two.
- Renderings that would tie can be drafted and submitted. Only the approval is refused, even if their words are the same, and it can be tried again once the rival is vetoed or rejected.
- A second approval gets 409, as does any decision on a rendering that's vetoed or rejected.
- Words that were vetoed or rejected can be submitted again, and then need a new approval. Any translator can write a revision, which has to be of the same term.
- The quotas are 1,000 projects for an owner, 1,000 people on a team, 10,000 drafts for a translator on a project, 50,000 renderings on a project and 5,000 of one term. Vetoed and rejected renderings count. Going over gets 409, and a draft that can't be submitted is kept.

### Requests and pages
- A bad body gets its 400 before the caller's role is looked at.
- A body of over 64 KiB gets 413, except that a list of approvals gets 400. A check's body has room for any two texts, with 64 KiB to spare, and a larger one gets 400 too.
- Drafts and renderings are listed in the order of their terms, by code point and ignoring case. A search ignores case and doesn't look in notes.
- A page of a chapter's glossary goes on after the previous page's last term, so a decision between two pages never lists a term twice. A `from` that means nothing gives the first page, as in a search.

### Checks
- A check's texts are measured in code points, as they were sent.
- A check that takes over a quarter of a second may get 429, if its sender has four such under way or the server has too many.
- A digit is a decimal digit of any script. An apostrophe, a hyphen or a joiner ends a word. A mark of layout doesn't, even if it's a zero-width space.
- "ー" and the half-width sound marks count as Katakana, so "Warden" is found in "マスターWarden".
- A mark on a character that's a word by itself, such as a variation selector, is part of that character. So spacing after the mark is ignored too.
- A term or a text that has nothing but marks of layout is never found.
