# Notes

## Open questions
- SPEC.md doesn't say who bears the part of a risk that nobody has signed for. Here the other
  underwriters in the room take up the rest before the ship sails, so every ship is covered in full,
  and "the covered loss" is all of her losses from the causes that her policy names.
- SPEC.md gives the game no end. Here it lasts from July to December, or until the player retires or
  is ruined.

## Rules that must always hold
1. Ships in the same waters on the same day meet the same weather.
2. The shares of a risk never come to more than the whole.
3. The underwriters' payments add up to the covered loss, to the penny.
4. A claim is paid only for a cause that the policy names.
5. Once I've passed a risk on, I pay nothing for it, and the owner is still paid in full.
6. A captain who takes my price would also have taken it with a worse hull.
7. Every penny that enters or leaves my purse is in the monthly accounts, once.
