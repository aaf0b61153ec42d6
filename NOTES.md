# Notes

## Rules that must always hold
1. Ships in the same waters on the same day meet the same weather.
2. The shares of a risk never come to more than the whole.
3. The underwriters' payments add up to the covered loss, to the penny. Neither passing a ship on nor
   a treaty changes what her owner is paid.
4. A claim is paid only for a cause that the policy names.
5. My policy has the causes that the captain offered and the share that I signed for, and a claim is
   never more than I was told was at risk.
6. A captain who takes my price would also have taken it with a worse hull.
7. Every penny that enters or leaves my purse, the Widow's included, is in the monthly accounts once.
8. Until there's news of a ship, even an overdue one, nothing that I'm shown depends on her fate, or
   on a hull that I haven't inspected. Only her age, her causes and her captain's replies hint at the
   hull. Nor does `worst` or the Widow's price give away the weather to come.
9. `pass` costs exactly the price that I was shown that day, and never more than I had at risk. After
   that, I pay nothing for her.
10. For each storm and treaty, the Widow has repaid exactly its known cost above my keep, once, and
    never anything for another cause or ship.
11. Wherever a covered ship is listed with old Quill's price, I'm told that passing gives up her cover.
12. Over many seasons, the odds on offers average within 15% of the real losses, for young, middling
    and old ships, both with leaks named and without.

## Other rules
These are the ones that neither SPEC.md nor README.md gives.

### At the table
- The first captain to draw a surname keeps it, and any later one gets a spare.
- A captain always names storm among his causes. A bad hull is likelier to come with a request for
  cover against leaks.
- The loss that's shown for a ship is a rough estimate for her season, lane and named causes, and can
  be two fifths too high, or a little more, for a rotten hull that's insured only against storms. It
  takes no account of the storms that are on the chart, and nor does her captain. Before an inspection,
  it's the average of what one would show, among ships of her age whose captains ask for her causes.
- A price that a captain has accepted can't be changed, but the player needn't sign. The player signs
  for a ship once at most. Captains leave at the end of the week.
- A rate goes from 0.1% to 100% in tenths, and a share from 1% to 100% in whole numbers. A premium,
  and the price of passing a ship on, are rounded down to a penny.
- The player may sign for more than the purse holds, but can't inspect or pass on credit.
- The other underwriters take up the rest of a risk before the ship sails, so "the covered loss" is
  all of her losses from the causes that her policy names.
- Any command can be shortened, apart from `retire` and `quit`.

### At sea
- Every voyage goes out and comes home again, and begins the day after the player signs.
- Where two storms meet, the chart, the reports and the logs have only the stronger wind, though the
  other storm goes on.
- Word of a wreck comes 8 to 18 days after she was due, or after the wreck if that was later. The
  accounts count a wreck in the month that it's heard of, and a ship taken by pirates counts as one.
- Exposure is the most that the player could have to pay. A ship that was passed on adds none, but
  still counts as at sea, and as an arrival or a wreck.

### The end of a game
- A claim is charged in full even if the purse can't meet it. At ruin, ships that are still at sea
  are never settled, the closing table of hulls leaves them out, and the Widow refunds nothing.
- After New Year no captains come, and the weeks go on until there's news of every ship. `retire`
  runs through those weeks at once, with no chance to pass a ship on.
- The end of the input quits. A game isn't saved, and one that's quit gets no last accounts.

### `worst`
- A gathering is the sum at risk on the ships that are reckoned to be in the same waters on one day.
  `worst` has each waters' largest from tomorrow on, at its earliest day. The largest comes first,
  then the earlier day, then the waters' name. Sums greater than the purse are marked.
- It leaves out empty waters, and ships that are settled or passed on. A last line totals the ships
  with no reckoning left, which are those that are due tomorrow or earlier.
- `worst N SHARE` changes nothing, and refuses a wrong ship or share as `sign` does. Its marks go by
  the purse that signing would leave: less the Widow's price, and with the premium only if a rate has
  been agreed.

### Old Quill
- A ship is overdue from the day after she's due. Only the player's whole share can be passed on, and
  he then bears all of its losses, even earlier ones.
- The receipt for `pass` ends with what he went by: "He rates her hull as sound.", or "He rates her by
  her age, since you haven't inspected her." For a ship in a treaty, even one whose cover cost nothing,
  "The Widow's cover on her ends, with no refund." comes just before that.

### The Widow
- A keep is in whole pounds, typed as digits, with or without a plus sign. Setting it, and
  `treaty off`, are free. Ships at the same keep make one treaty, even with a break between them.
- Signing is refused if the purse and the premium together can't meet her price. While a keep is in
  force, `worst N SHARE` and the receipt give that price, or say why the ship isn't covered.
- Her price is her estimate of what the ship adds to her payments, rounded up to a penny. It goes by
  hull, season, lane, share, keep and the treaty's other ships that are still at risk, and never by
  the chart. It's nothing while all that's at risk in the treaty is within the keep.
- A storm's cost includes the damage done by its edge. She repays on each claim's day, before ruin is
  judged, and also after `retire`. The news names the storm and the sum.
- Claims, sums at risk and what a storm is said to have cost are all shown before her repayments.
- The accounts have her two rows, and the closing page her totals, once any money has gone to or
  from her. Cover that cost nothing doesn't count. `book` has a column of keeps while a ship in it
  has one.
