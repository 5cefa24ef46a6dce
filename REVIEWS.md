# Reviews

Nothing below is still open. The bug is fixed, as are the stolen token, the curly apostrophe and the list that approved vetoed words. The owner settled the other questions as built, and README.md gives those limits.

## 2027-01-07, of 09134ec

One bug, in the check. I found none in lookups, approvals, vetoes, privacy or storage.

### Bug: a line break inside a Japanese or Chinese word hides it from a check

番人 has an approved "Wächter". Warden has an approved "看守" and a vetoed "獄卒". All are for chapters 1 to 40. Send each row to `POST …/check` with `chapter` 3, where `\n` is a line break.

| `source` | `translation` | Right answer | What it gave |
|-|-|-|-|
| `The Warden slept.` | `看守は眠った。獄\n卒は起きた。` | `refused`, with "獄卒" in `others` | `ok`, with no `others` |
| `灰の番\n人は眠り続けた。` | `Wächter` | 番人, once, and `ok` | No terms |
| `The Warden slept.` | `看\n守は眠った。` | `ok` | `missing` |

README.md says that phrases are compared "ignoring case, spacing, line breaks", and this isn't among the limits that it lists. These scripts wrap in the middle of a word, so any hard-wrapped chapter has such breaks, and a vetoed word then passes with no warning. Without their breaks, the first two rows give the right answers.

The check's ticket calls a line break "spacing", which could be read as just one more space. If the owner meant that, it's README.md that is wrong.

### For the owner to decide

I saw each of these. They follow the documents, or one reading of them, but could hurt someone.

- **Can a missing space make another term?** NOTES.md says that spacing makes no difference, but that's only so for its amount and kind. With "山田 太郎" approved, a lookup of "山田太郎" gets 404, and a check doesn't find it.
- **Should a check find these too?** It says nothing of "Kel’tha" when the term is "Kel'tha", of "IŞIK" when it's "Işık", or of "⚔️Warden". With "Feste" vetoed, "Burg und Fes\nte" with a soft hyphen before the break is `ok`. So is a vetoed word in a compound, as in "Das Tor und die Hinterpforte".
- **Should a check look for a term that has only been refused?** If Fog's one rendering is the rejected "Dunst", a check of "Fog" and "Dunst" lists no terms. The same goes for a term whose one rendering was vetoed for other chapters.
- **Should anyone be warned when vetoed words come back?** A translator resubmitted the vetoed "Wärter" with the same scope. A list approved it like any other, and a check then gave `ok`, with no sign of the veto. A list makes that easier to miss. Likewise, a veto of "Burg" for 1 to 10 leaves "Burg" applying there, if it's also approved for 1 to 40.
- **Should rejections free a term's quota?** After 5,000 renderings of Keep were submitted and all rejected, the next got 409 `too_many_of_term`. Nothing can ever be submitted for that term again.
- **Should the owner be able to remove the author?** An editor who owns the project did, and her next veto got 404.
- **Is it enough that a full server takes only short vetoes?** With no join code and 128 MB, a stranger filled memory with drafts. A list of approvals then got 507, as did a veto with a reason of 2,000 characters. Vetoes with no reason still worked, even after ten accounts had used up the reserve for changes of role.
- **Do the first upgrade's two limits still matter?** Both are as README.md says, and the Greek term also breaks NOTES.md's rule 11. A chapter's glossary lists it while a lookup gets 404, and once it's submitted and approved again, the glossary lists the term twice.

### What I tried

All of it was on the built server.

- **An independent model,** written from the documents, for 18,000 random steps. It covered lists of approvals, ties at the ends of scopes and at chapter 1,000,000, vetoes, rejections, paged searches and glossaries, and 5,000 checks in mixed scripts. Every reply agreed. It took a line break for a space, as the server does.
- **Odd input:** empty, huge and malformed ids, a draft's id, bodies over the limit, bad chapters, terms that grow when they're normalized, 100,000 combining marks, odd names, and wrong join codes.
- **Strangers and repeats:** each role on a list of approvals, and idempotency keys after a veto, a change of role, a removal and a restart.
- **Two at once, and crashes:** 40 races of rival lists, a repeat, a veto and a single approval left no tie. 25 kills around a list of 200 left all of its approvals or none.
- **Stored data:** data from the first release and from the last one opens. A data file that's cut short, or a second server on the same folder, is refused.
- **Size:** two glossaries of 50,000 renderings and 10,000 drafts, with up to 24 callers at once. Nothing failed. Alone, a list of 200 approvals took 0.02 s, and no read took 0.4 s.

I didn't try a failing disk, or look for hints of drafts in reply times.

## 2027-01-07, of 2c9cb7f

A second look at the same code, where the review above didn't look. I found no new bug. That review's bug and questions still stand.

### For the owner to decide

I saw each of these, and the likeliest to hurt is first. The first three are the server library's way of holding off callers, or within what the documents allow, so I don't count them as bugs.

- **Should someone with a stolen token be able to hold off a change of password?** Start with `STET_BEHIND_PROXY=https`. From one address, send `POST /password` with tam's token and a wrong `old_password`, once a second or faster. After 20 s, log in as tam from another address and send the right change. The login works, but the change gets 429. With 20 guesses a second, all 60 of tam's tries in five minutes did, and the stolen token still worked. Obeying `Retry-After` didn't help, and nor did 60 logins to push that token out. Racing the thief at 20 tries a second won after 95 s. A change of password is the only way to end a token that tam doesn't hold, and README.md reads as if that setting stops a guesser from locking anyone out. Guesses at `/login` from another address didn't block the change.
- **Should checks work when memory is full?** With 128 MB, filled by 29,000 approved renderings, a check of two texts of 20,000 characters got 503. With 9,500 renderings of long words, so did a glossary's page of 200, even after a restart. Lookups and vetoes still worked. README.md's "When memory is full" names only writes and logins. When a stranger's drafts filled memory instead, a small project's checks all worked.
- **Is a few seconds' delay in ending a token all right?** Send the headers of `GET …/drafts`, and hold back its body. tam changes the password, and then saves a draft. If the body arrives 2 s after the headers, the old token gets 200 and that new draft, which bends rule 9. At 4 s or more it's refused, and a write is refused at once.
- **Should a check find "Will (name)"?** NOTES.md suggests that spelling to tell a name from a word, but a check looks for it with its brackets. With "Willi" vetoed for it, a check of "Will slept" and "Willi schlief" lists no terms.
- **Should one phrase hide another that overlaps it?** Warden has an approved "der Hüter" and a vetoed "Hüter des Tors". "der Hüter des Tors schlief" is `ok`, with no `others`. That follows the ticket's rule of reading from the start, but README.md's limits don't warn of it.
- **Should a stranger be able to spoil a retry?** Someone with an account put ed on their own project and took him off again. ed's repeat of a list of approvals on his own project then got 409 `already_done`, so he couldn't get `approved` and `skipped` back. Nothing was done twice.

### What I tried

All of it was on the built server.

- **A failing disk:** writes cut short by a limit on file size, and EIO and ENOSPC on writes and on syncs, under a list of 200 approvals, a veto and a submission. Each reply agreed with what was there before and after a kill, and each retry under its key worked. If the data is deleted or replaced while in use, writes get 503. A linked folder works, and is still locked against a second server.
- **Hints of drafts in reply times:** an author asked for a real draft's id or term and for a made-up one, 4,000 times on each of five routes, beside 10,000 drafts. On four the medians were about 1% apart or less, and on a search 5%, or 13 µs. I didn't time an author while a translator was writing.
- **Pages:** 11,000 borrowed, spliced and damaged cursors showed nobody else's drafts, renderings or projects. The longest terms page properly, and approving each page of `status=submitted` in turn skips nothing.
- **Accounts:** odd names, passwords and join codes, a join code that isn't UTF-8, a 21st token, and idempotency keys on joining, logging in and out, and changing a password. Some refusals aren't in the documents: a common password, one of 5,000 bytes, and a name of 40 Cyrillic characters or with an ideographic space.
- **Two at once:** 400 races of two submissions and a rewrite, half of them with a discard, lost no accepted rewrite and submitted nothing twice.
- **Text:** 3,581 terms, each with a character that has case or decomposes, were checked as typed, recased and decomposed, and agreed with Python's Unicode tables. I also tried markup, footnote marks, Korean, Thai, Hindi and Hebrew, repeated and misspelled fields, and README.md's example.
- **Size:** a search of 10,000 drafts of the greatest size took 0.7 to 1.3 s, and 3.2 s with contrived text. A server whose memory is full restarts in under a second.
