# Notes

## Open questions
- SPEC.md doesn't say who bears the part of a risk that nobody has signed for. Here the other
  underwriters in the room take up the rest before the ship sails, so every ship is covered in full,
  and "the covered loss" is all of her losses from the causes that her policy names.
- SPEC.md gives the game no end. Here it lasts from July to December, or until the player retires or
  is ruined.
- SPEC.md says that payments add up to the covered loss, but not what happens if the player can't
  pay. Here the claim that ruins the player is charged in full, as a debt, and the game ends with any
  ships at sea unsettled. Should the other underwriters make up the shortfall and take those ships?
- SPEC.md doesn't say how true the odds that are shown should be. Here they're a rough estimate, which
  can be two fifths too high for a rotten hull that's insured only against storms: 19.8% is shown for
  Riga in late July, and such ships lose about 14%. Captains go by the same figure, so those ships pay
  better than they seem to. Should it be refitted? That would change every seed's prices.

## Rules that must always hold
1. Ships in the same waters on the same day meet the same weather.
2. The shares of a risk never come to more than the whole.
3. The underwriters' payments add up to the covered loss, to the penny.
4. A claim is paid only for a cause that the policy names.
5. Once I've passed a risk on, I pay nothing for it, and the owner is still paid in full.
6. A captain who takes my price would also have taken it with a worse hull.
7. Every penny that enters or leaves my purse is in the monthly accounts, once.
8. My policy has the causes that the captain offered and the share that I signed for, and a claim is
   never more than I was told was at risk.
9. Until there's news of a ship, nothing that I'm shown depends on her fate, or on a hull that I
   haven't inspected. Only her age, her causes and her captain's replies hint at the hull.

## Other rules
- Every voyage goes out and comes home again, and begins the day after the player signs.
- Where two storms meet, the chart, the reports and the logs have only the stronger wind. The other
  storm goes on, and isn't said to have blown itself out until it has. No two storms share a name.
- The causes are storm, pirates, fire and leak. The captain chooses which his policy names, and
  always names storm. A bad hull is likelier to come with a request for cover against leaks.
- The loss that's shown for a ship is an estimate for her season, lane and named causes. It takes no
  account of the storms that are on the chart, and nor does her captain.
- A price that a captain has accepted can't be changed, but the player needn't sign. The player signs
  for a ship once at most. Captains leave at the end of the week.
- A rate goes from 0.1% to 100% in tenths, and a share from 1% to 100% in whole numbers. A premium,
  and the price of passing a ship on, are rounded down to a penny.
- Nothing is heard of a ship, and no claim is paid, until she's home or known to be lost. Word of a
  wreck comes 8 to 18 days after she was due, or after the wreck if that was later. The accounts
  count a wreck in the month that it's heard of, and a ship taken by pirates counts as one.
- A ship is overdue from the day after she's due. Only the player's whole share can be passed on, and
  the buyer then bears all of its losses, even earlier ones. His price never exceeds the sum at risk,
  and depends on the weather so far but not on her real hull or fate.
- Exposure is the most that the player could have to pay. A ship that was passed on adds none, but
  still counts as at sea, and as an arrival or a wreck.
- The player may sign for more than the purse holds, but can't inspect or pass on credit. A claim is
  charged in full even if the purse can't meet it, and a day that ends in debt ends the game in ruin.
  The closing table of hulls then leaves out the ships that are still at sea.
- After New Year no captains come, and the weeks go on until there's news of every ship. `retire`
  runs through those weeks at once, with no chance to pass a ship on.
- Any command can be shortened, apart from `retire` and `quit`. The end of the input quits. A game
  isn't saved, and one that's quit gets no last accounts.
