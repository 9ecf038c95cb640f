# Reviews

## 2027-01-08, at f6cf77a

I found no bug in asking a referee again. The two below are older, and both need unusual input.

### What I tried
- On the built server: asking again as a stranger, as a referee, with odd ids, repeated with and
  without an idempotency key, and across a kill.
- 13,000 random requests over papers with several rounds, about half of them eight at a time,
  checking limits, conflicts and needless offers as they went. None got a 5xx or broke those rules.
- Both sides of the 48 months, the years 0 and 9999, and 37 pairs of workplaces or subjects.
- Paging past an editor's own paper, with a foreign cursor, and through 120 reports of 100,000 bytes.
- 40,000 referees in one subject, and a paper by 100 referees who each hold 300 offers. None of the
  requests that I timed took a second.
- Data from the first release (9d47902), opened by this one.
- On a simulated clock: a deadline that passes while the server is down, and a conflict that lapses.

### Bugs

**1. A colleague is offered the paper when the two workplaces differ in some symbols, apostrophes or
invisible characters.** Record the author at the first workplace, and a referee who knows bees at
the second. Then enter the author's paper on bees.

| The author's | The referee's | They differ in |
|-|-|-|
| `Acme™ Labs` | `Acme Labs` | a symbol. `Acme® Labs` does match |
| `University of Hawaiʽi` (U+02BD) | `University of Hawaiʻi` (U+02BB) | the style of an apostrophe |
| `Universitas ʿAisyiyah` (U+02BF) | `Universitas 'Aisyiyah` | the same |
| `Xiʹan University` (U+02B9) | `Xi'an University` | the same |
| `Oslo University` | the same, followed by U+001A | an invisible control character |

- The right answer is `conflict`, and no offer. NOTES.md says that a symbol counts as punctuation,
  and that invisible characters and the style of an apostrophe or a quote are ignored. SPEC.md says
  that nobody is offered a paper by a current colleague.
- In each case the referee was `offered` the paper.
- Subjects miss some styles of quote too. An expert in `"dark" matter` wasn't asked about a paper on
  `«dark» matter`, nor one in `'dark' energy` about `‚dark‘ energy`, though `„dark“` does match.

**2. When a conflict lapses and so completes a panel, the other offers stay open.** On 2027-03-01,
Ann accepts and reports on Zed's paper, which has one seat. An editor then records that she wrote
with Zed on 2023-03-03. That takes her off the panel, and Bo, Cy and Di are offered the paper. Her
conflict ends on 2027-03-04.

- The right answer is that their offers then become `not_needed`. NOTES.md says that an offer is
  taken back once accepting it would add nothing, and that one which was taken back isn't a refusal.
- On 2027-03-06 the paper was `complete`, with Ann on the panel and `open_offers` 3. Bo's acceptance
  got 204, and made a panel of two for the one seat.
- When nobody answered instead, all three became `expired`, and each one's chance fell from 334 to
  250. That standing also keeps them from the paper's later rounds.

### For the owner to decide
I saw each of these happen. They look deliberate, or the notes allow them, but they could hurt.

1. **Should an editor be able to link their own account to a referee?** Ed, whom the chief had
   identified, did so for a referee of his own paper, and read that referee's report. On another of
   his papers he accepted as Bo, reported "accept", and linked Bo's account again. The chief then
   saw a complete panel and a report by Bo. No route shows that Ed wrote it, and it can't be removed.
2. **Should more spellings of a workplace match?** A colleague was offered the paper for each of
   these pairs: `MIT` and its full name, `University of Oslo` and `Dept. of Biology, University of
   Oslo`, `Texas A&M` and `Texas A and M`, `Sacré-Cœur` and `Sacre Coeur`, `Ħal Far` and `Hal Far`,
   `N° 1` and `Nº 1`, and `Πανεπιστήμιο Αθηνών` and `ΠΑΝΕΠΙΣΤΗΜΙΟ ΑΘΗΝΩΝ`, which is how Greek writes
   it in capitals.
3. **Should a dropped author's colleagues review the revision?** One who was passed over in round 1
   was offered round 2, as soon as that round no longer listed the author.
4. **Should a closed manuscript keep the panel that it had?** Ann reported, the paper was closed, and
   she then moved to the author's university. The closed paper now has an empty `panel`, an empty
   seat and a subject without a reader, as if it had been decided unread.
5. **Should a canceled answer come back if the new offer is taken back?** Di declined and was asked
   again, and the paper was revised before she answered. She was offered round 2, and nothing shows
   that she had declined. So asking the wrong person again can't be undone, except by removing them.
6. **Should someone who missed an earlier round be asked again?** This is the question in NOTES.md.
   The only expert let round 1 expire, and nothing can offer her round 2.
7. **Should changing a limit end a pause?** A paused referee sent `{"limit":1}`, and was no longer
   paused, since `is_paused` is false when it's left out.
8. **Should an editor be warned before removing a pair's last coauthorship?** In data from the first
   release, which kept only the latest, removing a mistaken one left no trace of their real paper
   of five months before. The coauthor was then offered the other's manuscript.
9. **Should each open manuscript protect its own coauthorship?** NOTES.md says so. But when a pair
   had two open manuscripts from one day, one of the two coauthorships could be removed. The
   conflict stood, since the other couldn't be.
