# Notes

## Open questions about the spec
- Should other characters that show nothing be refused too? A text of just a Hangul filler (U+3164), a blank Braille cell (U+2800) or a tag character is still accepted, since the ticket lists only spaces, marks of layout, joiners and variation selectors. An editor can reject one.
- Should a check get a higher CPU limit? One with a reply of tens of megabytes can get 500 `over_cpu`, if it reaches the quarter of a second just as that's being sent. A higher limit would mend that, but would also put off the 429 that stops one person's long checks from crowding out everyone else's.

## Rules that must always hold
1. When I look a term up, I get the approved rendering with the narrowest scope that covers my chapter, or I'm told that there's none.
2. A lookup never ends in a tie: no two approved renderings of a term have overlapping scopes of equal length, unless the first release's data was upgraded into such a pair.
3. A rendering that I've vetoed never applies again, and I can veto anything that's submitted or approved.
4. Nobody else sees my drafts, and the author can't even tell that they exist.
5. Only a translator submits, only an editor approves and only an author vetoes, and what was submitted is never reworded or lost.
6. Nobody outside my project sees or changes anything in it.
7. The name on a submission, an approval, a veto or a rejection is that of the person who made it.
8. With a join code set, nobody gets an account without it.
9. Once I've changed my password, neither the old one nor any earlier token gets anyone in, though a read that has already begun can finish a few seconds later.
10. Only an editor rejects, under their own name, and what's rejected never applies or changes again.
11. A chapter's glossary and a check name exactly the rendering that a lookup gives for that term and chapter, and the glossary leaves none out. The one exception is the Greek term from the first release's data that README.md describes.
12. A check changes nothing, and my unpublished chapter reaches no file or log.
13. No draft, even my own, makes any difference to a chapter's glossary or to a check.
14. When I approve a list of renderings, nothing changes but those that the reply lists as `approved`, and they're saved together or not at all.
15. Every id in that list comes back exactly once, as approved or as skipped.
16. Wrong guesses made with my stolen token never stop me from ending it.
17. Curling an apostrophe, or wrapping a line beside a Han, Hiragana, Katakana or Thai character, never changes what a check finds.
18. A list never approves words that I've vetoed for that term in any of those chapters.

## Other rules
- A scope includes both of its ends. Chapters are whole numbers from 0, for a prologue, to 1,000,000.
- A title, a language, a term or a rendering is one line of up to 200 characters. A note, or the reason for a veto or a rejection, has up to 2,000. One line means no control characters, U+2028 or U+2029, and something besides spaces, marks of layout, joiners and variation selectors. The joiners are U+200C, U+200D and U+034F.
- An older title, language, term or text that's invisible, or has U+2028 or U+2029, still works, and can be looked up. A draft with one can be submitted as it is, but a rewrite has to mend it.
- Two terms are the same if they differ only in case, the amount and kind of spacing, invisible marks of layout such as a soft hyphen, or the way that an accent was typed. The accent itself counts, and so do a missing space, punctuation, a letter's width, joiners and variation selectors, which makes "Kel'tha" and "Kel’tha" two terms. The name "Will" and the word "will" are one term. Writing "Will (name)" keeps them apart in lookups, but a check then looks for it with its brackets.
- Case follows Unicode's default rules and not the project's language, so "Straße" and "STRASSE" are one term, but the Turkish "Işık" and "IŞIK" are two.
- With a join code set, it's checked before anything else in the body, and a `code` that isn't text is a wrong one. With none set, `code` is ignored.
- Guesses at the join code aren't slowed, so it has to be one that can't be guessed.
- Names aren't verified, so "tam" can be imitated with a Cyrillic "а".
- A forgotten password can't be reset. The owner can replace that person on the team, though their drafts stay behind. If it's the owner's account, nobody can.
- A password has at least 8 characters. A token lasts 30 days, and a person's 21st ends the one that they used least recently.
- A change whose `new_password` is the same as its `old_password` gets 400 `same_password`, whether or not that's the right password, and doesn't count as a guess. As at a login, case counts, and the way that an accent was typed doesn't.
- `/logout-all` ignores an `Idempotency-Key`, and isn't held to an account's 64 open calls, since a thief could use up either.
- A draft is hidden from editors and other translators too.
- Someone who stops being a translator on a project can't reach their drafts there, and gets them back if they become one again. What they submitted, approved, vetoed or rejected stands.
- A project can have several people in each role, including co-authors, and any one of them can act alone.
- People are put on a team without being asked, and can be added again after they leave.
- The owner can change anyone's role, including their own. So they can remove the author, or take each role in turn, under their own name.
- The owner can't leave or hand the project over, and projects and accounts can't be deleted.
- Renderings that would tie can be drafted and submitted. Only the approval is refused, and it can be tried again once the rival is vetoed or rejected.
- The same words on a tying scope are refused too, so that a lookup always names one entry.
- In a list of approvals, one that would tie is skipped with `scope_tie`, even if its rival was approved earlier in the same list. So of two that tie, the first one listed wins.
- A list of approvals that's too large for a body's 64 KiB gets 400 and not 413. As on other routes, a bad body gets its 400 before the caller's role is looked at.
- Approving a rendering a second time gets 409, or is skipped if it's in a list. The same goes for any decision on one that's vetoed or rejected, so none is ever both.
- A veto or a rejection ends one entry, and doesn't ban its words. They can be submitted again, and then need a new approval, which a list won't give to vetoed words in the same chapters.
- A revision has to be of the same term as the vetoed or rejected rendering, and any translator can write one.
- Drafts and renderings are listed in the order of their terms, by code point and ignoring case. A search ignores case and doesn't look in notes.
- A page of a chapter's glossary goes on after the previous page's last term, so a decision between two pages never lists a term twice. A `from` that means nothing gives the first page, as in a search.
- A check's texts are measured in code points, as they were sent. A body that's too large for any two such texts, with 64 KiB to spare, also gets 400 and not 413.
- A check that takes over a quarter of a second may get 429, if its sender has four such under way or the server has too many.
- In a check, a digit is a decimal digit of any script. An apostrophe, a hyphen or a joiner ends a word. A mark of layout doesn't, even if it's a zero-width space.
- In a check, "ー" and the half-width sound marks count as Katakana, so "Warden" is found in "マスターWarden".
- In a check, a mark on a character that's a word by itself, such as a variation selector, is part of that character. So spacing after the mark is ignored too.
- A word that's vetoed for some chapters is `refused` in the others too, unless it applies there, or its term has no submitted, approved or vetoed rendering there and so isn't looked for.
- A term or a text that has nothing but marks of layout is never found by a check.
- The quotas are 1,000 projects for an owner, 1,000 people on a team, 10,000 drafts for a translator on a project, 50,000 renderings on a project and 5,000 of one term. Vetoed and rejected renderings count. Going over gets 409, and a draft that can't be submitted is kept.
