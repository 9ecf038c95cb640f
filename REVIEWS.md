# Reviews

## 2027-01-08, at f6cf77a

I found no bug in asking a referee again. The two below are older, and both need unusual input.

### What I tried
- On the built server: asking again as a stranger, as a referee, with odd ids, repeated with and
  without an idempotency key, and across a kill.
- 13,000 random requests over papers with several rounds, about half of them eight at a time,
  checking limits, conflicts and needless offers as they went. None got a 5xx or broke those rules.
- Both sides of the 48 months, the years 0 and 9999, and 37 pairs of workplaces or subjects.
- Paging past an editor's own paper, with a foreign cursor, and through 120 reports of 100,000 bytes.
- 40,000 referees in one subject, and a paper by 100 referees who each hold 300 offers. None of the
  requests that I timed took a second.
- Data from the first release (9d47902), opened by this one.
- On a simulated clock: a deadline that passes while the server is down, and a conflict that lapses.

### Bugs

**1. A colleague is offered the paper when the two workplaces differ in some symbols, apostrophes or
invisible characters.** Record the author at the first workplace, and a referee who knows bees at
the second. Then enter the author's paper on bees.

| The author's | The referee's | They differ in |
|-|-|-|
| `Acme™ Labs` | `Acme Labs` | a symbol. `Acme® Labs` does match |
| `University of Hawaiʽi` (U+02BD) | `University of Hawaiʻi` (U+02BB) | the style of an apostrophe |
| `Universitas ʿAisyiyah` (U+02BF) | `Universitas 'Aisyiyah` | the same |
| `Xiʹan University` (U+02B9) | `Xi'an University` | the same |
| `Oslo University` | the same, followed by U+001A | an invisible control character |

- The right answer is `conflict`, and no offer. NOTES.md says that a symbol counts as punctuation,
  and that invisible characters and the style of an apostrophe or a quote are ignored. SPEC.md says
  that nobody is offered a paper by a current colleague.
- In each case the referee was `offered` the paper.
- Subjects miss some styles of quote too. An expert in `"dark" matter` wasn't asked about a paper on
  `«dark» matter`, nor one in `'dark' energy` about `‚dark‘ energy`, though `„dark“` does match.

**2. When a conflict lapses and so completes a panel, the other offers stay open.** On 2027-03-01,
Ann accepts and reports on Zed's paper, which has one seat. An editor then records that she wrote
with Zed on 2023-03-03. That takes her off the panel, and Bo, Cy and Di are offered the paper. Her
conflict ends on 2027-03-04.

- The right answer is that their offers then become `not_needed`. NOTES.md says that an offer is
  taken back once accepting it would add nothing, and that one which was taken back isn't a refusal.
- On 2027-03-06 the paper was `complete`, with Ann on the panel and `open_offers` 3. Bo's acceptance
  got 204, and made a panel of two for the one seat.
- When nobody answered instead, all three became `expired`, and each one's chance fell from 334 to
  250. That standing also keeps them from the paper's later rounds.

### For the owner to decide
I saw each of these happen. They look deliberate, or the notes allow them, but they could hurt.

1. **Should an editor be able to link their own account to a referee?** Ed, whom the chief had
   identified, did so for a referee of his own paper, and read that referee's report. On another of
   his papers he accepted as Bo, reported "accept", and linked Bo's account again. The chief then
   saw a complete panel and a report by Bo. No route shows that Ed wrote it, and it can't be removed.
2. **Should more spellings of a workplace match?** A colleague was offered the paper for each of
   these pairs: `MIT` and its full name, `University of Oslo` and `Dept. of Biology, University of
   Oslo`, `Texas A&M` and `Texas A and M`, `Sacré-Cœur` and `Sacre Coeur`, `Ħal Far` and `Hal Far`,
   `N° 1` and `Nº 1`, and `Πανεπιστήμιο Αθηνών` and `ΠΑΝΕΠΙΣΤΗΜΙΟ ΑΘΗΝΩΝ`, which is how Greek writes
   it in capitals.
3. **Should a dropped author's colleagues review the revision?** One who was passed over in round 1
   was offered round 2, as soon as that round no longer listed the author.
4. **Should a closed manuscript keep the panel that it had?** Ann reported, the paper was closed, and
   she then moved to the author's university. The closed paper now has an empty `panel`, an empty
   seat and a subject without a reader, as if it had been decided unread.
5. **Should a canceled answer come back if the new offer is taken back?** Di declined and was asked
   again, and the paper was revised before she answered. She was offered round 2, and nothing shows
   that she had declined. So asking the wrong person again can't be undone, except by removing them.
6. **Should someone who missed an earlier round be asked again?** This is the question in NOTES.md.
   The only expert let round 1 expire, and nothing can offer her round 2.
7. **Should changing a limit end a pause?** A paused referee sent `{"limit":1}`, and was no longer
   paused, since `is_paused` is false when it's left out.
8. **Should an editor be warned before removing a pair's last coauthorship?** In data from the first
   release, which kept only the latest, removing a mistaken one left no trace of their real paper
   of five months before. The coauthor was then offered the other's manuscript.
9. **Should each open manuscript protect its own coauthorship?** NOTES.md says so. But when a pair
   had two open manuscripts from one day, one of the two coauthorships could be removed. The
   conflict stood, since the other couldn't be.

## 2027-01-08, a second review, at 25e2379

I looked where the review above didn't, and found one small bug. The code is the same, so that
review's bugs and questions still stand.

### What I tried
- Accounts: odd and look-alike names, tokens after a logout, a new password and a kill, a second
  chief, and an idempotency key used for another request or after a dismissal.
- Input: odd ids and dates, malformed JSON, paging by the longest id, and 9,400 characters in a
  workplace, each in both cases, decomposed, and saved again as it was shown.
- The data folder: each file cut short, corrupted or removed, and the folder reached through a link,
  replaced while in use, or opened by two servers. Nothing was lost without a warning.
- Data from 0b9c30a, 8a812da and 8d5803b, and from 9d47902 through each of those in turn. Going back
  to the old release either worked or was refused, and harmed nothing.
- 1,000 manuscripts by 100 authors, all on offer to the same three referees, and a kill while their
  next waves were being opened. Among 120,000 experts, entering or declining one took under a second.
- Ten rounds with the longest reports, read back after a kill.
- On a simulated clock: two papers that want one referee, and a clock that's put right.

### Bugs

**1. Leaving an author off a manuscript, and putting them back, records the paper twice.** Enter a
manuscript by Zed and Yan. Correct it with `PUT /manuscripts/:id` to list only Zed, and then correct
it to list both again.

- The right answer to `GET /coauthorships/zed/yan` is one date. README.md says that it gives the
  papers that they wrote together, and only one was entered. NOTES.md says that a correction doesn't
  undo its coauthorship, and that an editor can remove that once the manuscript is closed.
- It gave `["2027-01-08","2027-01-08"]`. After closing, `DELETE /coauthorships/zed/yan` got 409
  `several_papers`. With `?on=2027-01-08` it got 204, yet Yan was still passed over for Zed's next
  paper, with the standing `conflict`. The model in src/papers.tests counts it twice too.

### For the owner to decide
I saw each of these happen. They look deliberate, or the notes allow them, but they could hurt.

1. **Should a panel count people who know none of the subjects?** Ann and Bo, who know only bees,
   accepted a paper with three seats. Its subject was then corrected to ants. When one expert in ants
   accepted, it was `complete`, and the two other experts' offers were taken back.
2. **Should there be a way to remove a chief?** Starting with a new CHIEF_NAME made a second chief,
   who got 403 on dismissing the first. So a chief who has left keeps every right.
3. **Is an editor's own paper hidden well enough?** The chief cleared their own `person`, and then
   read who had reported on their paper, and what. An editor whose account was linked to the author
   as a referee, but whom the chief hadn't identified, could open their own too.
4. **Should an editor who referees a paper see the other reports first?** One who had accepted, and
   not yet reported, read Ann's report through `GET /manuscripts/:id`.
5. **Should broad experts get all the work?** Over 30 papers on bees and statistics, each reported
   on before the next came, all 63 offers went to the three people who know both. One wrote 30 reports
   under a limit of 1. None of the 40 who know one subject was asked. SPEC.md wants to avoid overuse.
6. **Should a waiting paper come before a new one?** One had waited ten days for its only expert. She
   became free, and a paper that was entered ten minutes later got her, before the hourly look.
7. **Should accepting and never reporting lower a chance?** A referee accepted five papers and was
   removed from all five, and still had a newcomer's 334.
8. **Should an editor be able to correct an enrollment?** A mistyped `earlier_refusals` of 2020 gave
   a chance of 50, and no route changes that count or removes the referee.
9. **Should a misplaced date stop a removal?** A pair's only paper was from 2026. Removing one with
   `?on=2020-01-01` got 404, but `?date=2020-01-01`, or that date in the body, removed the real one.
10. **Should look-alike names be treated as one?** Beside the editor `ed`, a stranger could join as
    `еd`, with a Cyrillic е. A colleague was offered the paper when the workplaces differed only by
    Đ (U+0110) and Ð (U+00D0), by the Persian and Arabic yeh (U+06CC, U+064A), or by an Arabic
    stretching stroke (U+0640).
11. **Should the hourly look outlast a wrong clock?** The clock ran two days fast, and was put right.
    A paper with nobody to ask still hadn't been offered to a new expert three hours later. It had
    been once the two days had passed.
