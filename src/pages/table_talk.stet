// What's said at the player's table: the welcome, `help`, `offers`, and the answers to `inspect`,
// `quote`, `sign` and `pass`, with every refusal and mistake.
import ../calendar
import ../command { Mistake, Verb }
import ../game { Game, Refusal }
import ../money { Rate }
import ../offer { Offer, Reply }
import ../risk { Risk }
import ../treaty { Keep }
import ../voyage { Hull }
import ./prose { labeled, paragraph }
import ./wording { causes_text, cover_terms }

pub fn welcome(seed: u64) -> Text {
  prose.heading("THE COFFEEHOUSE UNDERWRITER", "=") + paragraph(
    "You have {money.text(game.capital)} and a table at Tench's coffeehouse until New Year. "
      + "Captains will pay you to sign for a share of their risk, and you pay that share of any "
      + "loss from a cause that the policy names.\n\n"
      + "Every captain knows his own hull, and the worse it is, the more he'll pay. Every ship "
      + "sails the same sea, and autumn is coming. If your purse runs out, you're ruined.\n\n"
      + "Try \"inspect 1\", then \"quote 1 12\" to ask 12%, then \"sign 1 20\" to take a fifth of "
      + "her. \"next\" lets a week go by, and \"help\" has the rest.\n\n"
      + "\"worst\" shows where one storm could catch several of your ships, and \"treaty 500\" has "
      + "the Widow Harcourt bear what any storm costs you above £500, for a price.\n\n"
      + "This is game {seed}, which --seed {seed} will play again."
  )
}

pub fn help() -> Text {
  prose.columns(Verb.all.map(verb => [Text(verb.form), Text(verb.purpose)]), "ll") + paragraph(
    "A word can be shortened, as in \"q 4 12.5\". An inspection costs "
      + "{money.text(game.inspection_fee)}, and you have time for {game.inspections_per_week} a "
      + "week. A captain hears two prices at most, and you needn't sign even if he agrees. To "
      + "make a living, ask more than such a hull loses.\n\n"
      + "Your keep is what you'll bear from any one storm, from £250 to £10,000. While it's in force, "
      + "you pay the Widow Harcourt for each inspected ship that you sign, and she repays what a storm "
      + "costs you above the keep, on all the ships at that keep. \"worst N SHARE\" gives her price. "
      + "Passing a ship gives up the Widow's cover on her, with no refund."
  )
}

fn describe(offer: Offer) -> Text {
  ship = offer.ship
  passage = ship.passage
  signed = prose.series(offer.slip.lines.map(line => "{line.insurer.title} has {line.share}%"))
  hull = if offer.inspected_hull() is some(found) {
    "Her hull is {found.name}, and such hulls lose {money.percent(offer.cost_with(found))}."
  } else {
    "Ships of her age, {ship.age} years, lose {money.percent(offer.usual_cost())} on this voyage."
  }

  talks = match offer.talks {
    :open | :left => ""
    :refused(rate) => " He has refused {money.percent(rate)}."
    :agreed(rate) => " He has agreed to {money.percent(rate)}."
  }

  labeled(
    "No. {ship.number}",
    "The {ship.name}, Captain {ship.captain}, to {passage.lane.title} for {passage.lane.cargo}\n"
      + "Worth {money.text(passage.value)}, due home {calendar.text(passage.due())}. "
      + "Against {causes_text(offer.slip.causes)}.\n"
      + "{offer.slip.open_share()}% is open: {signed}.\n{hull}{talks}",
  )
}

pub proof fn a_description_gives_no_secret_away(one: Offer, other: Offer) {
  require one.looks_like(other)

  claim describe(one) == describe(other)
}

pub fn offers(game: Game) -> Text {
  waiting = game.offers.filter(offer => offer.talks != :left)
  if waiting.is_empty() {
    return paragraph("Nobody is at your table. \"next\" lets a week go by.")
  }

  waiting.map(offer => describe(offer)).join("\n")
}

fn findings(hull: Hull) -> [Str; 3] {
  match hull {
    :sound => [
      "Your knife rings on good oak wherever you try it.",
      "Her bilge is so dry that the cat sleeps in it.",
      "New caulking, new cordage, and a carpenter with nothing to do.",
    ]
    :fair => [
      "A patch or two, honestly made.",
      "She weeps a little at the seams, as most do.",
      "Her sails are tired, but her timbers are not.",
    ]
    :worn => [
      "The pump handles shine with use.",
      "There's worm in her planks, and weed a foot long.",
      "Her knees have been bolted twice, and work loose even so.",
    ]
    :rotten => [
      "Under the fresh paint, your knife goes in to the handle.",
      "You meet the rats on the gangplank, going ashore.",
      "A mushroom is growing on her sternpost. The mate stands in front of it.",
    ]
  }
}

pub fn inspection(offer: Offer) -> Text {
  hull = offer.inspected_hull() else panic("she was just inspected")
  paragraph(
    "You row out to the {offer.ship.name}. {findings(hull)[offer.ship.number % 3]} "
      + "She's {hull.name}, and such hulls lose {money.percent(offer.cost_with(hull))} on this "
      + "voyage."
  )
}

pub fn reply(offer: Offer, rate: Rate, answer: Reply) -> Text {
  price = money.percent(rate)
  manner = match answer {
    :scoffs => "laughs out loud at {price}."
    :hesitates => "does a sum on his cuff, and shakes his head at {price}."
    :agrees_grudgingly => "calls {price} robbery, walks to the door, comes back and agrees."
    :agrees => "nods, and agrees to {price}."
    :agrees_eagerly => "agrees to {price} before you've finished, and dips the pen for you."
  }

  sequel = match offer.talks {
    :agreed(_) => "You may sign for up to {offer.slip.open_share()}%."
    :left => "He takes his hat and goes."
    :open | :refused(_) => "He'll hear one more price."
  }

  paragraph("Captain {offer.ship.captain} {manner} {sequel}")
}

pub fn signature(risk: Risk, keep: Keep?) -> Text {
  paragraph(
    "You sign for {risk.signed_share}% of the {risk.ship.name}, and pocket "
      + "{money.text(risk.premium)}. If she's lost to a named cause, you owe "
      + "{money.text(risk.exposure())}. She sails tomorrow."
  ) + cover_terms(risk.cover, keep)
}

pub fn passing(risk: Risk) -> Text {
  price = risk.passed_for else panic("she was just passed on")
  cover = if risk.cover is none { "" } else { "The Widow's cover on her ends, with no refund. " }
  rating = if risk.inspected_hull is some(hull) {
    "He rates her hull as {hull.name}."
  } else {
    "He rates her by her age, since you haven't inspected her."
  }

  paragraph(
    "Old Quill counts your {money.text(price)} twice, and writes his name over yours. The "
      + "{risk.ship.name} is his worry now. {cover}{rating}"
  )
}

pub proof fn a_receipt_gives_no_secret_away(one: Risk, other: Risk, keep: Keep?) {
  require one.looks_like(other)

  claim signature(one, keep) == signature(other, keep)
  claim if one.passed_for is not none { passing(one) == passing(other) }
}

pub fn refusal(reason: Refusal) -> Text {
  paragraph(match reason {
    :not_at_table(number) => "No. {number} isn't at your table. \"offers\" shows who is."
    :not_in_book(number) => "You haven't signed for No. {number}. \"book\" lists your ships."
    :already_inspected => "You've been over her already. \"offers\" shows what you found."
    :no_time_to_inspect => "You have no time for another inspection this week."
    :cannot_afford(cost) => "That costs {money.text(cost)}, which is more than you have."
    :cannot_afford_cover(price) => "The Widow Harcourt asks {money.text(price)} for her, which is "
      + "more than your purse and the premium together. You haven't signed."
    :price_is_agreed(rate) => "You agreed on {money.percent(rate)}, and your word stands."
    :no_price_agreed => "Agree on a price first, with \"quote\"."
    :share_too_large(open) => "Only {open}% of her is still open."
    :not_overdue(due) =>
      "Old Quill deals only in overdue ships, and she's due {calendar.text(due)}."
    :already_passed => "She's old Quill's worry already."
    :already_settled => "The whole room has heard the news of her, and her policy is settled."
  })
}

pub fn mistake(reason: Mistake) -> Text {
  paragraph(match reason {
    :unknown_word => "The waiter looks puzzled. \"help\" lists what you can do."
    :usage(verb) => "Type \"{verb.form}\" to {verb.purpose}."
    :bad_number => "Call a ship by her number, as in \"inspect 2\"."
    :bad_rate => "A rate is a percentage from 0.1 to 100, such as 12 or 7.5."
    :bad_share => "A share is a whole percentage from 1 to 100, such as 25."
    :bad_keep => "A keep is in whole pounds from 250 to 10000, as in \"treaty 500\". "
      + "\"treaty off\" stops covering new ships."
  })
}
