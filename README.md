# The Coffeehouse Underwriter

This is a game for the terminal, about pricing risks that aren't as separate as they look. You insure
sailing ships a share at a time, and discover which of your bets were all sitting in the same storm.

It's July 1721, you have £2,000, and a table in the coffeehouse is yours until New Year, or until you
retire. Your aim is to leave with more than you came with. If a day ends with you in debt, you're
ruined, and the game is over.

## A first game
Build the program, and start game 7. A game's number always brings the same captains and weather.
Leave out `--seed 7` to play a new one.

    stet build
    tmp/main --seed 7

After a welcome, the game lists three ships whose captains want insurance. This is the first:

     No. 1  The Fortune, Captain Abbot, to Lisbon for wine
            Worth £6,900, due home 19 Jul. Against storm, pirates and fire.
            65% is open: Alderman Pell has 35%.
            Ships of her age, 18 years, lose 6.6% on this voyage.

Inspect her, ask a premium of 9.5%, take 15% of her risk, and then retire to wait for her. Type each
line that follows a `>`, without the `>`.

    > inspect 1
    You row out to the Fortune. There's worm in her planks, and weed a foot long.
    She's worn, and such hulls lose 6.9% on this voyage.

    > quote 1 9.5
    Captain Abbot calls 9.5% robbery, walks to the door, comes back and agrees.
    You may sign for up to 65%.

    > sign 1 15
    You sign for 15% of the Fortune, and pocket £98 6s 6d. If she's lost to a
    named cause, you owe £1,035. She sails tomorrow.

    > retire
    You give up your table, and wait for the last of your ships.
    21 Jul  The Fortune (No. 1) is safe home from Lisbon, 2 days late.

Your accounts follow, and you leave with £2,093 6s 6d. There are 12 pence (d) to a shilling (s), and
20 shillings to a pound. For a longer game, type `next` in place of `retire`.

## How to play
Three captains come each week. A ship can suffer from storm, pirates, fire or a leak, and her captain
chooses which of those causes her policy names. You take the premium when you sign. Nothing is heard
of her until she's home or known to be lost, and then you pay your share of any loss from a named cause.

| Type | To |
|-|-|
| `inspect N` | learn the state of ship N's hull, for £5, twice a week |
| `quote N RATE` | name your price, in percent. A captain hears two prices |
| `sign N SHARE` | take that percentage of her risk, at the agreed price |
| `pass N` | pay another insurer to take your share of an overdue ship |
| `worst`, `worst N SHARE` | see the most that you'll have at risk in each waters on one day, or would if you signed |
| `treaty KEEP`, `treaty off` | insure the inspected ships that you sign from now on against storms, or stop |
| `treaty` | see your keep, and each treaty's ships, cost and repayments |
| `next` | let a week go by. The accounts are printed at each month's end |
| `offers`, `book`, `chart`, `accounts` | see the captains, your ships, the storms, or the month so far |
| `log N` | read a ship's policy, and her log once there's news of her |
| `retire`, `quit`, `help` | wait for your ships and close the books, leave at once, or see this list |

Be wary of a captain who agrees too quickly, since the worst ships accept most eagerly. Try `worst`
before you sign for one more ship that has to cross the Channel.

### Passing a ship to old Quill
Old Quill takes overdue ships off your hands, and the weekly list and `book` have his price. He thinks
of the ships like her that would still be missing, on her voyage and in the weather so far. He asks a
tenth more than they would have lost to her named causes, and 6% of your sum at risk besides.

If you inspected her, those are ships with her hull. So a sound hull is usually cheaper, but not when
she has no excuse for being late. If you didn't, they're all the ships of her age, and her hull stays a
secret until there's news of her.

When she's so late that fewer than one in a thousand like her would be missing, he keeps to the same
rule, however few they are. Its only limit is on the price, which is never under 6% of your sum at risk
or over the whole of it. The price can fall once word of a wreck should have come, and hasn't.

### A treaty with the Widow Harcourt
Your keep, from £250 to £10,000, is what you'll bear from any one storm. After `treaty 500` you pay
the Widow for each inspected ship that you sign, and `worst N SHARE` gives her price first. When one
storm has cost you more than £500 on those ships together, she repays the rest. She pays nothing for
pirates, fire or leaks. Ships at another keep are another treaty, which is counted alone.

**Passing a ship gives up the Widow's cover on her, with no refund.** So you may pay old Quill for a
loss that the Widow would have repaid. The overdue list names the ships that this applies to.

## What's proved
`stet prove` shows that these hold in every game. They're about the moves, and the figures behind the
pages.

- **Weather.** Every ship that you sign for sails the game's one sea, which never changes. Two ships
  have the same weather in their logs whenever they're in the same waters on the same day. Storm
  damage only happens on a stormy day, and no ship loses more than she's worth.
- **Captains.** No two captains have the same surname. Other things being equal, one with a worse hull
  is at least as eager to take any price. A price is agreed only if he says yes.
- **Moves.** An inspection, quote, signature or pass goes through whenever the rules allow it, and
  touches no other ship. If it's refused, nothing changes.
- **Signing.** The shares of a risk never exceed the whole, and make exactly the whole once she's
  insured. Your policy has the causes that the captain offered, the shares that others had already
  taken and the share that you signed for. The premium is the agreed rate on that share. Your sum at
  risk and your purse are the ones that `worst N SHARE` would have worked out just before.
- **Claims.** A policy is settled once, on the day that news of her comes. Its payments add up
  exactly to the losses in her log whose causes it names, so nothing is paid for any other cause.
  Each insurer pays within a penny of their exact share, and you never pay more than you had at risk.
  Unless you quit or are ruined, the game doesn't end until every policy is settled.
- **Passing on.** Old Quill's name replaces yours, and the rest of the policy stays. You then pay
  nothing for her, and her owner is still paid in full. You pay that day's price, which is never more
  than you had at risk. It's his rate for her real hull if you inspected her, and otherwise for her age.
- **Treaties.** A ship is covered just if, when you signed, you had inspected her and a keep was in
  force. She stays under that keep. For each storm and treaty, the Widow has always repaid exactly the
  storm's known cost above the keep. That cost is the storm's part of the claims that you paid on the
  treaty's ships, so nothing comes back for another cause or ship.
- **The Widow's price.** It's never more than the sum at risk on the ship, and paying it never puts
  you in debt. With all else the same, her formula never asks less for a larger sum.
- **The accounts.** Each fee, premium, price, claim and repayment is entered once, for the right amount
  and on the day that it's paid, and is never changed. Each sum is under the right heading, and with
  what's brought forward they come to your purse. Arrivals, wrecks, claims and exposure are counted
  rightly, including for ships that were passed on.
- **Secrets.** Once a captain has made his offer, a hull that you haven't inspected and a fate that
  there's no news of make no difference to how it's described, to a receipt for signing or passing, or
  to `log`. Nor do they change your sum at risk, whether she's overdue, old Quill's or the Widow's
  price, or the sums that `worst` adds up.

## What's only tested
`stet test --scripts` tries the rest on chosen and generated games. No proof rules out a crash, since
the ranges of numbers are checked as the game runs.

- **Typing and printing.** A typed line makes the right move, and the pages have the right figures,
  wording and layout. In whole games of generated commands, a second set of books is worked out from
  the offers. It's compared with the policies, the ledger, the book, the treaties, the news, the
  warnings about passing and every row of the printed accounts. Those start on the first of the month,
  and count each ship under her own lane.
- **The weeks.** Captains come and go when they should, each ship has her own number, and there are
  enough surnames for a whole game. You get two inspections a week, and the game ends when it should.
- **Storms.** They cross from west to east, each has its own name, and none is reported as over until
  it is. Only the weather in a ship's log harms or delays her. The printed logs and news have the right
  weather and causes, and a storm is blamed for just its own damage.
- **`worst`.** It has the same gatherings, order and marks as a plain list of every gathering.
- **The other secrets.** The refusals and the pages that list several ships are the same in games that
  differ only in uninspected hulls, unheard fates and the weather to come. The code for `worst` and the
  Widow's price is never given that weather. The code for old Quill's price is, and doesn't use it. A
  ship's age, and a request for cover against leaks, are meant to hint at her hull.
- **The odds.** Over many seasons, those on offers average within 15% of the real losses, for young,
  middling and old ships, with leaks named or not. Those that an inspection shows, and that captains go
  by, are within a fifth for policies that name all four causes. One ship's can be further out, as
  NOTES.md explains.
- **Old Quill's price.** The weekly list, `book` and the receipt print the same one, and the receipt
  names the right hull. His rate is compared with real voyages on each day until fewer than one in a
  thousand is missing. Over 1,000 games of a player who inspects, his first price was 29% of the sum at
  risk for sound hulls, whose claims came to 21%, and 59% for rotten ones, whose claims came to 52%.
  The tests replay 60 of those games.
- **The Widow's price.** It goes by your real share, and the agreed rate makes no difference. A worse
  hull, a stormier season and crowding make it dearer. She takes 5% to 35% more than she pays back.
- **The balance.** Captains with worse hulls are often more eager. Careful play mostly gains, blind
  trust mostly loses, and large shares risk ruin.

## The Widow's takings
Her range of 5% to 35% is over many games, for a player who asks at least a hull's loss, buys cover
whatever the weather and passes no covered ship. It was measured for these stakes and keeps, with a
player who inspects the first two ships each week, and asks 1.35 times a hull's loss or else 1.1 times:

| Most at risk on a ship | Keep | Games | She took more than she repaid by |
|-:|-:|-:|-:|
| £300 | £1,000 | 40,000 | 14% |
| £200 | £500 | 40,000 | 18% |
| £500 | £1,000 | 8,000 | 20% |
| £250 | £250 | 4,000 | 21% |
| £1,000 | £500 | 4,000 | 21% |
| £1,000 | £250 | 4,000 | 21% |
| all that's open | £2,000 | 4,000 | 24% |

Other games would move these by a few points. slow/widow.stet plays them again, and the tests have
smaller measurements of four of them. The range isn't promised for cover that hardly ever pays, such
as stakes of a fifth of the keep. She takes far more from a player who passes covered ships, or who is
usually ruined.

## Changing the game
SPEC.md is the owner's brief, and NOTES.md has the rules that a change must keep.

src/session.stet turns a typed line into a move of src/game.stet, and answers with a page from
src/pages. A page's file is named for its command, if it has one. The others are weekly.stet, news.stet,
verdict.stet for the last page, and table_talk.stet for the help, offers, receipts and refusals.

The compiler keeps hulls and fates private to src/offer.stet and src/risk.stet, and package.stet limits
who may call the functions that give them away.

A module's tests are in it or beside it. Those that span the whole game are in these files of src:

| File | What it tests |
|-|-|
| stories.tests | the exact words of some short games |
| session.tests | the rules, in whole games of generated commands |
| secrets.tests | that no page gives a secret away |
| seeds.tests | the ships, captains and weather that a game's number brings |
| balance.tests | how each style of play fares |
| takings.tests | what the Widow and old Quill make over many games |

The helpers that tests share are in src/testing:

| File | Use it to |
|-|-|
| play.tests | type lines, sign for a ship and let weeks go by |
| printed.tests | read sentences, tables and money from a page |
| staged.tests | make a ship, a sea or a busy game to order |
| styles.tests | play a whole game in one style, quickly |
| clerk.tests | check each answer against a second set of books |
