import random

// There are enough ships' names for every captain in a game to have a different one.
pub const ships: List<Text> = [
  "Amity", "Albion", "Antelope", "Arabella", "Ark", "Betsy", "Blessing", "Bonny Kate", "Britannia",
  "Brothers", "Cadiz Merchant", "Ceres", "Charming Molly", "Concord", "Constant Anne", "Content",
  "Cormorant", "Curlew", "Delight", "Diamond", "Diligence", "Dolphin", "Dove", "Eagle", "Endeavour",
  "Expedition", "Fair Trader", "Falcon", "Fame", "Fortune", "Four Sisters", "Friendship",
  "Golden Fleece", "Good Intent", "Goodwill", "Greyhound", "Halcyon", "Happy Return", "Harmony",
  "Hopewell", "Increase", "Industry", "Jolly Bachelor", "Juno", "Kingfisher", "Lapwing", "Lark",
  "Lively", "Love's Labour", "Loyal Jane", "Marigold", "Mary Ann", "Mercury", "Mermaid", "Minerva",
  "Neptune", "Nightingale", "Olive Branch", "Ostrich", "Patience", "Pearl", "Pelican", "Phoenix",
  "Plenty", "Primrose", "Prosperous", "Providence", "Prudence", "Rainbow", "Recovery", "Resolution",
  "Rising Sun", "Salamander", "Seaflower", "Speedwell", "Success", "Swallow", "Thrift", "Tryal",
  "Two Friends", "Unicorn", "Unity", "Welcome", "Willing Mind",
]

pub const captains: List<Text> = [
  "Abbot", "Blackett", "Bunce", "Carteret", "Crouch", "Dampney", "Elphick", "Fairweather",
  "Gosling", "Hatch", "Inchbald", "Jansen", "Kemp", "Larkin", "Maddox", "Nance", "Oakes", "Pereira",
  "Quarles", "Rudd", "Scrope", "Tandy", "Uring", "Vane", "Whipple", "Yeo",
]

// These are enough for a game whose 81 captains all draw the same name. None of them is in
// `captains`, so a spare never takes a name from the first man to draw it.
const spare_captains: List<Text> = [
  "Acland", "Allardyce", "Ashby", "Babcock", "Barlow", "Bellamy", "Bligh", "Brisco", "Burridge",
  "Calloway", "Chudleigh", "Cobb", "Colquhoun", "Coverdale", "Cutler", "Dacre", "Delaval",
  "Dunnock", "Eastlake", "Eddowes", "Everard", "Farrant", "Fenwick", "Frobisher", "Garrick",
  "Gilchrist", "Grimble", "Haddock", "Hawtrey", "Huxtable", "Ibbotson", "Ingram", "Isbister",
  "Jago", "Jellicoe", "Jessop", "Keast", "Kettlewell", "Knollys", "Lambert", "Lethbridge", "Lovell",
  "Mabey", "Merriman", "Mudge", "Napier", "Nettleton", "Norris", "Ogilvy", "Orde", "Oxenham",
  "Pascoe", "Penhallow", "Pybus", "Radley", "Ravenhill", "Rennie", "Rokeby", "Rowe", "Ruthven",
  "Salkeld", "Shadwell", "Spragge", "Teague", "Thorne", "Trevanion", "Udall", "Underhill", "Upjohn",
  "Varley", "Venables", "Vosper", "Wadham", "Wickett", "Woolgar", "Wyvill", "Yarwood", "Yelland",
  "Younger", "Zouch",
]

// Returns a surname that isn't taken. It always makes just one draw, so that the names that are
// taken have no say in the rest of the game.
pub fn draw_captain(taken: [Text], edit rng: random.Rng) -> Text {
  claim not taken.has(result)

  drawn = rng.below(captains.size)
  if not taken.has(captains[drawn]) { return captains[drawn] }

  // Each name starts at its own place among the spares, so that games differ in those too.
  start = drawn * spare_captains.size / captains.size
  (spare_captains[start..] + spare_captains[..start]).first_where(name => not taken.has(name))
    else panic("there are enough surnames for a game")
}

expect Set.of(spare_captains).difference(Set.of(captains)).size >= 81 - 1
