# The Coffeehouse Underwriter

Insure sailing ships a share at a time, and discover which of your separate bets were all sitting in
the same storm. It's July 1721, you have £2,000, and your table is yours until New Year.

    stet build
    tmp/main             # a new game
    tmp/main --seed 7    # game 7, which always has the same captains and weather

Three captains come each week. In game 7 you might begin by typing `inspect 1`, `quote 1 9.5` and
`sign 1 15`:

    You row out to the Fortune. There's worm in her planks, and weed a foot long.
    She's worn, and such hulls lose 6.9% on this voyage.

    Captain Abbot calls 9.5% robbery, walks to the door, comes back and agrees.
    You may sign for up to 65%.

    You sign for 15% of the Fortune, and pocket £98 6s 6d. If she's lost to a
    named cause, you owe £1,035. She sails tomorrow.

| Type | To |
|-|-|
| `inspect N` | learn the state of ship N's hull, for £5, twice a week |
| `quote N RATE` | name your price, in percent. A captain hears two prices |
| `sign N SHARE` | take that percentage of her risk, at the agreed price |
| `pass N` | pay another insurer to take your share of an overdue ship |
| `worst`, `worst N SHARE` | see the most that you'll have at risk in each waters on one day, or would if you signed |
| `treaty KEEP`, `treaty off` | insure the inspected ships that you sign from now on against storms, or stop |
| `treaty` | see your keep, and each treaty's ships, cost and repayments |
| `next` | let a week go by. The accounts are printed at each month's end |
| `offers`, `book`, `chart`, `accounts` | see the captains, your ships, the storms, or the month so far |
| `log N` | read a ship's policy, and her log once there's news of her |
| `retire`, `quit`, `help` | wait for your ships and close the books, leave at once, or see this list |

Be wary of a captain who agrees too quickly, and try `worst` before you sign for one more ship
that has to cross the Channel. There are 12 pence (d) to a shilling (s), and 20 shillings to a pound.

Old Quill takes overdue ships off your hands, and the weekly list and `book` have his price. If you
inspected her, he goes by what ships with her hull would have lost, among those that would still be
missing. So a sound hull is usually cheaper, but not when she has no excuse for being late. If you
didn't, he goes by her age, and her hull stays a secret until there's news of her.

He asks a tenth more than those ships would have lost, and 6% of your sum at risk besides. When she's
so late that fewer than one in a thousand like her would be missing, he keeps to the same rule, however
few they are. Its only limit is on the price, which is never under 6% of your sum at risk or over the
whole of it. The price can fall once word of a wreck should have come, and hasn't.

Your keep, from £250 to £10,000, is what you'll bear from any one storm. After `treaty 500` you pay
the Widow Harcourt for each inspected ship that you sign, and `worst N SHARE` gives her price first.
When one storm has cost you more than £500 on those ships together, she repays the rest. She pays
nothing for pirates, fire or leaks, and ships at another keep are another treaty.

**Passing a ship gives up the Widow's cover on her, with no refund.** So you may pay old Quill for a
loss that the Widow would have repaid. The overdue list names the ships that this applies to.

## What's proved
The proofs are about the game's moves and the figures behind its pages. Apart from the secrets, they
don't cover what's typed and printed. Nor do they rule out a crash: the ranges of numbers are checked
as the game runs.

- **Weather.** Every ship that you sign for sails the game's one sea, which never changes. Two ships
  have the same weather in their logs whenever they're in the same waters on the same day. Storm
  damage only happens on a stormy day, and no ship loses more than she's worth. It's only tested that
  the weather in her log is the only weather that harms or delays her.
- **Captains.** Ships with different numbers never have captains with the same surname. That there
  are enough surnames for a whole game is only tested.
- **Haggling.** Other things being equal, a captain with a worse hull is at least as eager to take
  any price. That he's sometimes more eager is only tested. A price is agreed only if he says yes.
- **Signing.** The shares of a risk never exceed the whole, and make exactly the whole once she's
  insured. Your policy has the causes that the captain offered, the shares that others had already
  taken and the share that you signed for. The premium is the agreed rate on that share.
- **Claims.** A policy is settled once, on the day that news of her comes. Its payments add up
  exactly to the losses in her log whose causes it names, so nothing is paid for any other cause.
  Each insurer pays within a penny of their exact share, and you never pay more than you had at risk.
  Unless you quit or are ruined, the game doesn't end until every policy is settled.
- **Passing on.** Old Quill's name replaces yours, and the rest of the policy stays. You then pay
  nothing for her, and her owner is still paid in full. You pay that day's price, which is never more
  than you had at risk. It's his rate for her real hull if you inspected her, and otherwise for her
  age. How he works out that rate is only tested, and so is that the weekly list, `book` and the
  receipt print the same price.
- **Treaties.** A ship is covered if, when you signed, you had inspected her and a keep was in force,
  and not otherwise. She stays under that keep. For each storm and treaty, the Widow has always repaid
  exactly the storm's known cost above the keep. That cost is the storm's part of the claims that you
  paid on the treaty's ships, so nothing comes back for another cause or ship.
- **The Widow's price.** It's never more than the sum at risk on the ship, and paying it never puts
  you in debt. With all else the same, her formula never asks less for a larger sum. It's only tested
  that the formula is given your real share, that it's a fair estimate, and that the agreed rate makes
  no difference.
- **Moves.** An inspection, quote, signature or pass goes through whenever the rules allow it, and
  touches no other ship. If it's refused, nothing changes.
- **The ledger.** Each fee, premium, price, claim and repayment is entered once, for the right amount
  and on the day that it's paid. No entry is ever changed.
- **The accounts.** Each sum is under the right heading, and with what's brought forward they come to
  your purse. Arrivals, wrecks, claims and exposure are counted rightly, including for ships that were
  passed on. It's only tested that the accounts start on the first of the month, and that each ship is
  counted under her own lane.
- **Secrets.** A hull that you haven't inspected, and a fate that there's no news of, make no
  difference to how an offer is described, to a receipt for signing or passing, or to `log`. Nor do
  they change your sum at risk, whether she's overdue, old Quill's or the Widow's price, or the sums
  that `worst` adds up. The proofs leave out three things:
  - How an offer is made up. Her age, and a request for cover against leaks, do hint at her hull.
  - The weather to come. The code for `worst` and the Widow's price is never given it. The code for
    old Quill's price is, and it's only tested that he doesn't use it.
  - The refusals, and the pages that list several ships, which are only tested.

  The compiler keeps hulls and fates private to src/offer.stet and src/risk.stet, and package.stet
  limits who may call the functions that give them away.

## What's only tested
- That a typed line makes the right move, and that the pages print the right figures. In whole games
  of generated commands, a second set of books is worked out from the offers, and compared with the
  policies, the ledger, the book, the treaties, the claims and repayments in the news and every row
  of the printed accounts. So are the warnings that passing gives up cover.
- That `worst` has the right gatherings, order and marks, against a plain list of every gathering.
- That the offers, the book, the chart, `worst`, `treaty`, the weekly report, the accounts and the
  refusals are the same in games that differ only in uninspected hulls, unheard fates and the
  weather to come.
- That the printed logs and news have the right weather and causes, and that a storm is blamed for
  just its own damage.
- When captains come and go, that each ship has her own number, that you get two inspections a week,
  and that the game ends when it should.
- How storms move, that each has its own name, and that none is reported as over until it is.
- The odds. Over many seasons, those on offers average within 15% of the real losses, for young,
  middling and old ships, with leaks named or not. Those that an inspection shows, and that captains go
  by, are within a fifth for policies that name all four causes. One ship's can be further out
  (NOTES.md).
- The market's rate for an overdue ship, and the hull that the receipt names. The rate is compared with
  real voyages on each day until fewer than one in a thousand is missing. Over 1,000 games of a player
  who inspects, old Quill's first price was 29% of the sum at risk for sound hulls, whose claims came
  to 21%, and 59% for rotten ones, whose claims came to 52%. The tests replay 60 of them.
- That a worse hull, a stormier season and crowding make the Widow dearer, and that she takes 5% to
  35% more than she pays back (see below).
- The balance: careful play mostly gains, blind trust mostly loses, and large shares risk ruin.
- The wording and layout of the pages.

## The Widow's takings
Her range of 5% to 35% is over many games, for a player who asks at least a hull's loss, buys cover
whatever the weather and passes no covered ship. It was measured for these stakes and keeps, with a
player who inspects the first two ships each week, and asks 1.35 times a hull's loss or else 1.1 times:

| Most at risk on a ship | Keep | Games | She took more than she repaid by |
|-:|-:|-:|-:|
| £300 | £1,000 | 40,000 | 14% |
| £200 | £500 | 40,000 | 18% |
| £500 | £1,000 | 8,000 | 20% |
| £250 | £250 | 4,000 | 21% |
| £1,000 | £500 | 4,000 | 21% |
| £1,000 | £250 | 4,000 | 21% |
| all that's open | £2,000 | 4,000 | 24% |

Other games would move these by a few points. slow/widow.stet plays them again, and the tests have
smaller measurements of four of them. The range isn't promised for cover that hardly ever pays, such
as stakes of a fifth of the keep. She takes far more from a player who passes covered ships, or who is
usually ruined.
