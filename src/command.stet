// Reads what the player types.
import ./money { Percent, Rate }
import ./policy { Share }
import ./treaty { Keep }

pub type Command =
  | inspect(Int)
  | quote(Int, Rate)
  | sign(Int, Share)
  | pass(Int)
  | treaties
  | set_keep(Keep?)
  | next
  | offers
  | book
  | chart
  | worst
  | worst_if_signed(Int, Share)
  | log(Int)
  | accounts
  | help
  | retire
  | quit

pub type Mistake = unknown_word | usage(Verb) | bad_number | bad_rate | bad_share | bad_keep

// A form and a purpose are only for the player to read. What a form has in brackets can be left
// out.
pub table Verb | form: Str           | purpose: Str {
  inspect      | "inspect N"         | "go over the hull of ship N"
  quote        | "quote N RATE"      | "name your price, as a percentage of what you'd insure"
  sign         | "sign N SHARE"      | "take that percentage of her risk, at the agreed price"
  pass         | "pass N"            | "pay old Quill to take an overdue ship off your hands"
  treaty       | "treaty [KEEP|off]" | "insure new ships against storms, or see your treaties"
  next         | "next"              | "let a week go by"
  offers       | "offers"            | "see who's at your table"
  book         | "book"              | "list your ships at sea"
  chart        | "chart"             | "see the storms, the lanes, and where your money is"
  worst        | "worst [N SHARE]"   | "see where your ships will crowd, or would if you signed"
  log          | "log N"             | "read a ship's policy, and her log once there's news"
  accounts     | "accounts"          | "see this month's accounts so far"
  help         | "help"              | "see this list"
  retire       | "retire"            | "take no more risks, and wait for your ships"
  quit         | "quit"              | "leave at once"
}

// Any word can be shortened, and the first that matches is meant. Those that end the game can't.
fn find_verb(word: Str) -> Verb? {
  Verb.all.first_where(verb => {
    if verb is :retire | :quit { verb.name == word } else { verb.name.starts_with(word) }
  })
}

fn parse_number(word: Str) -> Int { word.to_int() else fail Mistake.bad_number }

fn parse_rate(word: Str) -> Rate {
  percent = Percent.read(word.trim_suffix("%")) else fail Mistake.bad_rate
  Rate.of(percent) else fail Mistake.bad_rate
}

fn parse_share(word: Str) -> Share {
  percent = word.trim_suffix("%").to_int() else fail Mistake.bad_share
  Share.of(percent) else fail Mistake.bad_share
}

fn parse_keep(word: Str) -> Keep? {
  if word == "off" { return none }
  pounds = word.to_int() else fail Mistake.bad_keep
  Keep.of(pounds) else fail Mistake.bad_keep
}

// Returns none for a blank line.
pub fn parse(line: Str) -> Command? {
  lowered = line.lower_ascii()
  words = lowered.words().list()
  verb = find_verb(try words.first()) else fail Mistake.unknown_word

  // `treaty` and `worst` may stand alone, since each then shows how things are, with nothing
  // proposed.
  match (verb, words[1..]) {
    (:inspect, [ship]) => :inspect(parse_number(ship))
    (:quote, [ship, rate]) => :quote(parse_number(ship), parse_rate(rate))
    (:sign, [ship, share]) => :sign(parse_number(ship), parse_share(share))
    (:pass, [ship]) => :pass(parse_number(ship))
    (:treaty, []) => :treaties
    (:treaty, [keep]) => :set_keep(parse_keep(keep))
    (:next, []) => :next
    (:offers, []) => :offers
    (:book, []) => :book
    (:chart, []) => :chart
    (:worst, []) => :worst
    (:worst, [ship, share]) => :worst_if_signed(parse_number(ship), parse_share(share))
    (:log, [ship]) => :log(parse_number(ship))
    (:accounts, []) => :accounts
    (:help, []) => :help
    (:retire, []) => :retire
    (:quit, []) => :quit
    else => fail Mistake.usage(verb)
  }
}

expect parse("  Quote 12  7.5% ") == :quote(12, 7.5)
expect parse("q 1 100") == :quote(1, 100)
expect parse("s 3 25%") == :sign(3, 25)
expect parse(" ") is none
expect parse("w") == :worst and parse("worst 3 20%") == :worst_if_signed(3, 20)
expect parse(each("worst 3", "worst 3 4 5")) fails :usage(:worst)
expect parse("t 250") == :set_keep(250) and parse("Treaty OFF") == :set_keep(none)
expect parse("treaty +500") == :set_keep(500)
expect parse("treaty") == :treaties
expect parse("treaty 500 off") fails :usage(:treaty)
expect parse("quit") == :quit
expect parse(each("r", "qui", "dance")) fails :unknown_word
expect parse(each("sign 3", "sign 3 4 5")) fails :usage(:sign)
expect parse("inspect 99999999999999999999") fails :bad_number
expect parse("quote 1 {each("0", "-1", "100.1", "7.55", "ten", "%")}") fails :bad_rate
expect parse("{each("sign", "worst")} 1 {each("0", "-5", "101", "2.5")}") fails :bad_share

test "a command takes just the words that its form shows" {
  verb = each(Verb.all)
  count = each(0..=3)
  line = "{verb.name}{(if verb == :treaty { " 500" } else { " 5" }).repeat(count)}"
  if count == verb.form.words().count() - 1 or (count == 0 and verb.form.contains("[")) {
    expect parse(line) succeeds
  } else {
    expect parse(line) fails Mistake.usage(_)
  }
}

test "every command but retire and quit can be typed as its first letter" {
  word = each(
    "inspect",
    "quote",
    "sign",
    "pass",
    "treaty",
    "next",
    "offers",
    "book",
    "chart",
    "worst",
    "log",
    "accounts",
    "help",
  )

  expect find_verb(word[..1])?.name == word
}
