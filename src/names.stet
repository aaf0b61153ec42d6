// There are enough ships' names for every captain in a game to have a different one.
pub const ships: List<Text> = [
  "Amity", "Albion", "Antelope", "Arabella", "Ark", "Betsy", "Blessing", "Bonny Kate", "Britannia",
  "Brothers", "Cadiz Merchant", "Ceres", "Charming Molly", "Concord", "Constant Anne", "Content",
  "Cormorant", "Curlew", "Delight", "Diamond", "Diligence", "Dolphin", "Dove", "Eagle", "Endeavour",
  "Expedition", "Fair Trader", "Falcon", "Fame", "Fortune", "Four Sisters", "Friendship",
  "Golden Fleece", "Good Intent", "Goodwill", "Greyhound", "Halcyon", "Happy Return", "Harmony",
  "Hopewell", "Increase", "Industry", "Jolly Bachelor", "Juno", "Kingfisher", "Lapwing", "Lark",
  "Lively", "Love's Labour", "Loyal Jane", "Marigold", "Mary Ann", "Mercury", "Mermaid", "Minerva",
  "Neptune", "Nightingale", "Olive Branch", "Ostrich", "Patience", "Pearl", "Pelican", "Phoenix",
  "Plenty", "Primrose", "Prosperous", "Providence", "Prudence", "Rainbow", "Recovery", "Resolution",
  "Rising Sun", "Salamander", "Seaflower", "Speedwell", "Success", "Swallow", "Thrift", "Tryal",
  "Two Friends", "Unicorn", "Unity", "Welcome", "Willing Mind",
]

pub const captains: List<Text> = [
  "Abbot", "Blackett", "Bunce", "Carteret", "Crouch", "Dampney", "Elphick", "Fairweather",
  "Gosling", "Hatch", "Inchbald", "Jansen", "Kemp", "Larkin", "Maddox", "Nance", "Oakes", "Pereira",
  "Quarles", "Rudd", "Scrope", "Tandy", "Uring", "Vane", "Whipple", "Yeo",
]
