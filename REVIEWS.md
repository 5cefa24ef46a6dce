# Reviews

## 2027-01-07, of 09134ec

One bug, in the check. I found none in lookups, approvals, vetoes, privacy or storage.

### Bug: a line break inside a Japanese or Chinese word hides it from a check

番人 has an approved "Wächter". Warden has an approved "看守" and a vetoed "獄卒". All are for chapters 1 to 40. Send each row to `POST …/check` with `chapter` 3, where `\n` is a line break.

| `source` | `translation` | Right answer | What it gave |
|-|-|-|-|
| `The Warden slept.` | `看守は眠った。獄\n卒は起きた。` | `refused`, with "獄卒" in `others` | `ok`, with no `others` |
| `灰の番\n人は眠り続けた。` | `Wächter` | 番人, once, and `ok` | No terms |
| `The Warden slept.` | `看\n守は眠った。` | `ok` | `missing` |

README.md says that phrases are compared "ignoring case, spacing, line breaks", and this isn't among the limits that it lists. These scripts wrap in the middle of a word, so any hard-wrapped chapter has such breaks, and a vetoed word then passes with no warning. Without their breaks, the first two rows give the right answers.

The check's ticket calls a line break "spacing", which could be read as just one more space. If the owner meant that, it's README.md that is wrong.

### For the owner to decide

I saw each of these. They follow the documents, or one reading of them, but could hurt someone.

- **Can a missing space make another term?** NOTES.md says that spacing makes no difference, but that's only so for its amount and kind. With "山田 太郎" approved, a lookup of "山田太郎" gets 404, and a check doesn't find it.
- **Should a check find these too?** It says nothing of "Kel’tha" when the term is "Kel'tha", of "IŞIK" when it's "Işık", or of "⚔️Warden". With "Feste" vetoed, "Burg und Fes\nte" with a soft hyphen before the break is `ok`. So is a vetoed word in a compound, as in "Das Tor und die Hinterpforte".
- **Should a check look for a term that has only been refused?** If Fog's one rendering is the rejected "Dunst", a check of "Fog" and "Dunst" lists no terms. The same goes for a term whose one rendering was vetoed for other chapters.
- **Should anyone be warned when vetoed words come back?** A translator resubmitted the vetoed "Wärter" with the same scope. A list approved it like any other, and a check then gave `ok`, with no sign of the veto. A list makes that easier to miss. Likewise, a veto of "Burg" for 1 to 10 leaves "Burg" applying there, if it's also approved for 1 to 40.
- **Should rejections free a term's quota?** After 5,000 renderings of Keep were submitted and all rejected, the next got 409 `too_many_of_term`. Nothing can ever be submitted for that term again.
- **Should the owner be able to remove the author?** An editor who owns the project did, and her next veto got 404.
- **Is it enough that a full server takes only short vetoes?** With no join code and 128 MB, a stranger filled memory with drafts. A list of approvals then got 507, as did a veto with a reason of 2,000 characters. Vetoes with no reason still worked, even after ten accounts had used up the reserve for changes of role.
- **Do the first upgrade's two limits still matter?** Both are as README.md says, and the Greek term also breaks NOTES.md's rule 11. A chapter's glossary lists it while a lookup gets 404, and once it's submitted and approved again, the glossary lists the term twice.

### What I tried

All of it was on the built server.

- **An independent model,** written from the documents, for 18,000 random steps. It covered lists of approvals, ties at the ends of scopes and at chapter 1,000,000, vetoes, rejections, paged searches and glossaries, and 5,000 checks in mixed scripts. Every reply agreed. It took a line break for a space, as the server does.
- **Odd input:** empty, huge and malformed ids, a draft's id, bodies over the limit, bad chapters, terms that grow when they're normalized, 100,000 combining marks, odd names, and wrong join codes.
- **Strangers and repeats:** each role on a list of approvals, and idempotency keys after a veto, a change of role, a removal and a restart.
- **Two at once, and crashes:** 40 races of rival lists, a repeat, a veto and a single approval left no tie. 25 kills around a list of 200 left all of its approvals or none.
- **Stored data:** data from the first release and from the last one opens. A data file that's cut short, or a second server on the same folder, is refused.
- **Size:** two glossaries of 50,000 renderings and 10,000 drafts, with up to 24 callers at once. Nothing failed. Alone, a list of 200 approvals took 0.02 s, and no read took 0.4 s.

I didn't try a failing disk, or look for hints of drafts in reply times.
