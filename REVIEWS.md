# Reviews

## 8 January 2027, of a7de2cd
I found two bugs, both in estimates. I found no lost penny, wrong payment or panic.

### What I tried
- 2,000 whole games of random commands through the built program, against separate books kept from
  the printed text. They had 106,373 signings, 9,411 passes, 783 repayments and 721 ruins. Every
  premium, claim, repayment, purse, lane in the accounts and sum in `worst` agreed. `pass` always cost
  the listed price, logs agreed on the weather, and no line was wider than 80 columns.
- Old Quill's prices against the claims that followed, in 3,000 games. On average he gains on every
  hull, however late she is.
- The Widow's takings for 15 mixes of keep, stake and hull, with 2,000 games of each. She took 8% to
  21% more than she repaid.
- The odds that are shown, against the real losses by lane, hull, age, week and causes.
- Repeated moves, signs, exponents, huge numbers, CR LF, bytes that aren't UTF-8, bad seeds, and the
  game piped into itself.

### Bugs
**1. "Ships of her age lose…" is too low for a policy that names leaks, by more than README.md allows.**
- Input: in games 1 to 30,000, take each ship aged 2 to 6 that's bound for Carolina and insured
  against all four causes, with `quote N 1` and `sign N 1` and no inspection. Game 157's No. 3 is one.
- Right: README.md says that the odds shown are within a fifth of the real losses, over a whole
  season, for policies that name all four causes. So they should average at least 15%.
- Seen: those 10,935 offers showed 14.6% on average, and their underwriters paid 18.8% (± 0.3).
  Sailing every offer of 100,000 games gave 14.6% against 19.1%, which is 24% too low. With all four
  causes the figure was too low for every age and lane, and 18% too low for young ships as a whole.
  A player who asks a quarter more than is shown still loses on the young ships to Carolina.

**2. For a very late ship, old Quill's price can be far from his rule, in either direction.**
- Right: NOTES.md has him ask what ships like her would have lost to her named causes, among those
  still missing, plus his profit. The right prices below are from 2,000,000 such ships each, of which
  over 2,000 were still missing.

| Game | Input | Day | Missing ships had lost | Right | Seen |
|-|-|-|-|-|-|
| 280 | `next` 4 times, `inspect 13`, `quote 13 1`, `sign 13 20`, `next` 8 times, `pass 13` | 23 Sep | 0.7% of £720 | about £49 | £439 4s |
| 1188 | `next` 24 times, `inspect 75`, `quote 75 1`, `sign 75 20`, `next` 5 times | 20 Jan | under 0.1% of £1,200 | about £72 | £402 |
| 1109 | `next` 3 times, `inspect 11`, `quote 11 1`, `sign 11 20`, `next` 11 times, `pass 11` | 7 Oct | 95% of £680 | £680 | £414 16s |

- It's rare: of all the ships in 1,499 games, I found some 35 whose price would be more than a fifth
  of the sum at risk out. His price is only an estimate, and src/market.tests expects 61% when no ship
  like her would be so late, but neither README.md nor NOTES.md warns of this.

### Known gaps, for the owner to decide
- An uninspected sound hull is still overpriced, which is NOTES.md's open question. In game 6, with 10%
  of No. 3, he asks £437 10s on 12 August, or £249 18s if she was inspected.
- The odds for a rotten hull that's insured only against storms can be a little further out than
  NOTES.md's two fifths. To Smyrna on 2 July they're 18.9%, and the real loss is 12.9%. Policies that
  don't name leaks are shown about 22% too high before an inspection, so a player may refuse good ones.

## 8 January 2027, a second review, of ac553d9
I looked where the review above didn't, and found one more bug, again in an estimate. I found no wrong
payment, wrong page or panic. The code hasn't changed, so the two bugs above are still open.

### What I tried
- 2,000 whole games through the built program, with 92,126 ships settled and 298 ruins, comparing the
  pages with each other. The chart agreed with the weekly report, `book` and the logs, and no storm
  came back after it had blown itself out. The days late, the "same storm" lines, `treaty` with up to
  four keeps, and the closing page's totals and worst storm all agreed with the news.
- The Widow's takings by lane and season, for stakes well under the keep, and at a keep of £10,000.
- 86,609 of old Quill's prices against the claims that followed. He gains on every lane, for every
  set of causes and at every level of price.
- A real terminal, Ctrl-D, replaying an unseeded game by its number, a line of 100 MB, a last line with
  no line break, a folder as input, a full disk, README.md's example and the ticket's five prices.

### Bugs
**1. The Widow loses money on a player whose stakes are well under the keep.**
- Input: in games 10,001 to 50,000, type `treaty 1000`. Each week, inspect the first two ships. Quote
  1.35 times the loss shown for that hull, or 1.1 times if that's refused, and sign for the largest
  share that puts at most £300 at risk. Never pass a ship, and type `next` until the game ends.
- Right: NOTES.md says that she takes 5% to 35% more than she pays back, from a player who asks at
  least a hull's loss and buys cover whatever the weather. This player does both.
- Seen: she took £477,506 and repaid £529,932, so she took 10% less (standard error 2.1). With £200 a
  ship at a keep of £500, she took only 0.9% more (standard error 1.2). The error is in the player's
  favour, and is a few pounds a game at most.

### Known gaps, for the owner to decide
- Cover is almost worthless to a player who passes on overdue ships, since every wreck is overdue
  first and a pass brings no refund. I played as above in games 10,001 to 12,000, with £500 a ship at a
  keep of £250, signing in July and August only. The Widow took £818,800. She repaid £760,448 if I
  never passed, and £6,930 if I passed whenever I could. NOTES.md says that there's no refund, but its
  5% to 35% makes no exception for this, and neither `help` nor `pass` says that the cover is given up.
- `treaty +500` sets a keep of £500, though NOTES.md says that a keep is plain digits. It does no harm.
