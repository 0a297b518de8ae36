// The little that has to be known about English before any proposal is read. All are in lower case.

// Words that say nothing about a client, however few proposals there are to learn from.
pub const common_words = set_of("""
  a about above across additionally after afterwards again against all almost along already also
  although always am among an and another any anyone anything are around as at based be because been
  before behind being below beside besides between beyond both but by can cannot consequently could
  currently dear despite did do does doesn doing don done down during each earlier either else enough
  even eventually every everyone everything few fewer finally first following for from further
  furthermore get give given had has have having he hello her here him his how however i if in
  including initially inside instead into is isn it its just kind last later least less let like make
  many may me meanwhile might more moreover most much must my near nearly neither never nevertheless
  next no nobody none nor not note nothing now of off often on once one only onto or other others
  otherwise our ours out outside over overall per perhaps please rather regards second see several
  shall she should similarly since sincerely so some someone something sometimes soon still such take
  than thank thanks that the their them then there therefore these they third this those though
  through throughout thus to today together tomorrow too towards typically under unless unlike until
  up upon us use used using usually very via was we well were what whatever when whenever where
  whereas wherever whether which while who whom whose why will with within without would yes yet you
  your yours
  """)

// "One" is left out, since it's more often a pronoun.
pub const number_words = small_numbers.union(tens).union(multiples)

const small_numbers = set_of("""
  two three four five six seven eight nine ten eleven twelve thirteen fourteen fifteen sixteen
  seventeen eighteen nineteen
  """)

pub const tens = set_of("twenty thirty forty fifty sixty seventy eighty ninety")
pub const multiples = set_of("dozen hundred thousand million billion")

pub const months = set_of("""
  january february march april may june july august september october november december
  """)

// A full stop after one of these doesn't end a sentence.
pub const abbreviations = titles.union(set_of("st mt vs approx e.g i.e"))

// A name always follows one of these.
pub const titles = set_of("mr mrs ms dr prof")

// Each of these is a title too, but can also be a word that ends a sentence.
pub const doubtful_titles = set_of("rev")

fn set_of(text: Str) -> Set<Text> { Set.of(text.words().map(word => Text(word))) }
