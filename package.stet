stet 55 sha384:26ddffcae810c9e652173bd82c143449b901fbec22662ef3d37be99e9c436ea6b13803723d2f2c6d0cbd96cded67af8a

// All that this program may access. If its code needs more, stet check says what to add.
limits src/main.stet
  may run nothing

  // Each of these gives away a hull or a fate, so only the module that has a right to it may ask.
  only src/risk may use src/offer.Offer.set_sail
  only src/game may use src/offer.Offer.inspect, src/offer.Offer.hear
  only src/game may use src/risk.underwrite, src/risk.Risk.settle
  only src/session may use src/game.Game.inspect, src/game.Game.quote, src/game.Game.pass_day
