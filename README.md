# The Coffeehouse Underwriter

Insure sailing ships a share at a time, and discover which of your separate bets were all sitting in
the same storm. It's July 1721, you have £2,000, and your table is yours until New Year.

    stet build
    tmp/main             # a new game
    tmp/main --seed 7    # game 7, which always has the same captains and weather

Three captains come each week. In game 7 you might begin by typing `inspect 1`, `quote 1 9.5` and
`sign 1 15`:

    You row out to the Fortune. There's worm in her planks, and weed a foot long.
    She's worn, and such hulls lose 6.9% on this voyage.

    Captain Abbot calls 9.5% robbery, walks to the door, comes back and agrees.
    You may sign for up to 65%.

    You sign for 15% of the Fortune, and pocket £98 6s 6d. If she's lost to a
    named cause, you owe £1,035. She sails tomorrow.

| Type | To |
|-|-|
| `inspect N` | learn the state of ship N's hull, for £5, twice a week |
| `quote N RATE` | name your price, in percent. A captain hears two prices |
| `sign N SHARE` | take that percentage of her risk, at the agreed price |
| `pass N` | pay another insurer to take your share of an overdue ship |
| `next` | let a week go by. The accounts are printed at each month's end |
| `offers`, `book`, `chart`, `accounts` | see the captains, your ships, the storms, or the month so far |
| `log N` | read a ship's policy, and her log once there's news of her |
| `retire`, `quit`, `help` | wait for your ships and close the books, leave at once, or see this list |

Be wary of a captain who agrees too quickly, and look at the chart before you sign for one more ship
that has to cross the Channel. There are 12 pence (d) to a shilling (s), and 20 shillings to a pound.

## What's proved
- Two ships on one sea have the same weather in their logs whenever they're in the same waters on
  the same day. Storm damage only happens on a stormy day, and no ship loses more than she's worth.
- The shares on a slip never exceed the whole, and those on a policy make exactly the whole.
- A policy's payments add up exactly to the losses whose causes it names, so nothing is paid for any
  other cause. Each line pays within a penny of its exact share.
- A policy is settled once at most. If you've passed the ship on, the settlement asks nothing of you.
- Other things being equal, a captain with a worse hull is at least as eager to take any price.
- A statement of accounts adds up to what's in your purse.
- An inspection, quote, signature or pass that the game doesn't allow changes nothing.

## What's only tested
- That the game joins those parts correctly: every ship sails the one sea, the losses in her log are
  the ones that are settled, and each premium, fee and claim is in the printed accounts once. Whole
  games of generated commands check this.
- How storms move, the odds that you're shown, and the price of an overdue ship.
- The balance: careful play mostly gains, blind trust mostly loses, and large shares risk ruin.
- Reading commands, and all that's printed.

The ranges of numbers are checked at run time.
