# Notes

## Open questions
None.

## Rules that must always hold
1. Ships in the same waters on the same day meet the same weather.
2. The shares of a risk never come to more than the whole.
3. The underwriters' payments add up to the covered loss, to the penny.
4. A claim is paid only for a cause that the policy names.
5. Once I've passed a risk on, I pay nothing for it, and the owner is still paid in full.
6. A captain who takes my price would also have taken it with a worse hull.
7. Every penny that enters or leaves my purse is in the monthly accounts, once.
8. My policy has the causes that the captain offered and the share that I signed for, and a claim is
   never more than I was told was at risk.
9. Until there's news of a ship, nothing that I'm shown depends on her fate, or on a hull that I
   haven't inspected. Only her age, her causes and her captain's replies hint at the hull. An
   overdue ship is no exception.
10. For each storm and treaty, the Widow has repaid exactly its known cost above my keep, once, and
    never anything for another cause or ship.
11. Every penny to or from the Widow is in the accounts once, and a treaty changes nothing that an
    owner is paid.
12. Neither `worst` nor the Widow's price gives away a fate, an uninspected hull or the weather to
    come.
13. `pass` costs exactly the price that I was shown that day, and never more than I had at risk.
14. Every seed keeps its ships, hulls, causes, replies, weather and fates.
15. Over many seasons, the odds on offers average within 15% of the real losses, for young, middling
    and old ships, both with leaks named and without.
16. Wherever a covered ship is listed with old Quill's price, I'm told that passing gives up her cover.

## Other rules
- A game lasts from July to December, or until the player retires or is ruined.
- Every captain in a game has a surname of his own. The first to draw a name keeps it, and any later
  one gets a spare.
- The other underwriters take up the rest of a risk before the ship sails, so "the covered loss" is
  all of her losses from the causes that her policy names.
- Every voyage goes out and comes home again, and begins the day after the player signs.
- Where two storms meet, the chart, the reports and the logs have only the stronger wind. The other
  storm goes on, and isn't said to have blown itself out until it has. No two storms share a name.
- The causes are storm, pirates, fire and leak. The captain chooses which his policy names, and
  always names storm. A bad hull is likelier to come with a request for cover against leaks.
- The loss that's shown for a ship is a rough estimate for her season, lane and named causes, and can
  be two fifths too high for a rotten hull that's insured only against storms. It takes no account
  of the storms that are on the chart, and nor does her captain.
- Before an inspection, it's the average of what one would show, among ships of her age whose captains
  ask for her causes.
- A price that a captain has accepted can't be changed, but the player needn't sign. The player signs
  for a ship once at most. Captains leave at the end of the week.
- A rate goes from 0.1% to 100% in tenths, and a share from 1% to 100% in whole numbers. A premium,
  and the price of passing a ship on, are rounded down to a penny.
- Nothing is heard of a ship, and no claim is paid, until she's home or known to be lost. Word of a
  wreck comes 8 to 18 days after she was due, or after the wreck if that was later. The accounts
  count a wreck in the month that it's heard of, and a ship taken by pirates counts as one.
- A ship is overdue from the day after she's due. Only the player's whole share can be passed on, and
  the buyer then bears all of its losses, even earlier ones.
- Old Quill's price is what ships like her would have lost to her named causes, on her voyage and in
  the weather so far, among those that would still be missing today, plus his profit. If she was
  inspected, those are ships with her hull, whatever her age, and otherwise they're ships of her age,
  whatever causes their captains ask for. A sound hull can be the dearer, since she has fewer excuses
  for being late.
- The receipt for `pass` ends with what he went by: "He rates her hull as sound.", or "He rates her by
  her age, since you haven't inspected her." For a ship in a treaty, even one whose cover cost nothing,
  "The Widow's cover on her ends, with no refund." comes just before that.
- Exposure is the most that the player could have to pay. A ship that was passed on adds none, but
  still counts as at sea, and as an arrival or a wreck.
- The player may sign for more than the purse holds, but can't inspect or pass on credit. A claim is
  charged in full even if the purse can't meet it, and a day that ends in debt ends the game in ruin.
  Ships that are still at sea are then never settled, and the closing table of hulls leaves them out.
- After New Year no captains come, and the weeks go on until there's news of every ship. `retire`
  runs through those weeks at once, with no chance to pass a ship on.
- Any command can be shortened, apart from `retire` and `quit`. The end of the input quits. A game
  isn't saved, and one that's quit gets no last accounts.

### `worst`
- A gathering is the sum at risk on the ships that are reckoned to be in the same waters on one day.
  `worst` has each waters' largest from tomorrow on, at its earliest day. The largest comes first,
  then the earlier day, then the waters' name. Sums greater than the purse are marked.
- It leaves out empty waters, and ships that are settled or passed on. A last line totals the ships
  with no reckoning left, which are those that are due tomorrow or earlier.
- `worst N SHARE` changes nothing, and refuses a wrong ship or share as `sign` does. Its marks go by
  the purse that signing would leave: less the Widow's price, and with the premium only if a rate has
  been agreed.

### Treaties
- A keep is in whole pounds from 250 to 10,000, typed as digits, with or without a plus sign. Setting
  it, and `treaty off`, are free. It covers the inspected ships that are signed from then on, and each
  stays under the keep that she was signed at. Ships at the same keep make one treaty, even with a
  break between them, and each treaty is counted alone.
- The Widow is paid at signing, which is refused if the purse and the premium together can't meet her
  price. While a keep is in force, `worst N SHARE` and the receipt give that price, or say why the
  ship isn't covered.
- Her price is her estimate of what the ship adds to her payments, rounded up to a penny. It goes by
  hull, season, lane, share, keep and the treaty's other ships that are still at risk, and never by
  the agreed rate or the chart. Crowding the same waters makes it dearer. A larger share is never
  cheaper, and it never exceeds the sum at risk. It's nothing while all that's at risk in the treaty
  is within the keep.
- Over many games she takes 5% to 35% more than she pays back, from a player who asks at least a
  hull's loss, buys cover whatever the weather and passes no covered ship. That isn't asked of cover
  that hardly ever pays. She refunds nothing at ruin.
- A storm's cost on a ship is the part of the player's payment that the news blames on it, edge
  included. She repays what its costs on a treaty's ships come to above the keep, on each claim's
  day, before ruin is judged, and also after `retire`. The news names the storm and the sum.
- Claims, sums at risk and what a storm is said to have cost are all shown before her repayments. A
  ship that's passed on adds no cost, and brings no refund.
- The accounts have her two rows, and the closing page her totals, once any money has gone to or
  from her. Cover that cost nothing doesn't count. `book` has a column of keeps while a ship in it
  has one.
