// What's in doubt about the town of Halcyra, and the readings that a scholar might think of.
// All of this is the same in every game, so nothing here gives away an answer.
import ./letters { width }

pub table Question | sought: Str {
  god              | "the name of a god"
  founders         | "a word for people, in the plural"
  trade            | "something worth selling"
  custom           | "the reason why a floor gets laid"
  ruler            | "whoever ran the town"
  lamp             | "a verb"
  calamity         | "something that a year would be remembered for"
  longing          | "whatever a poet waits up for"
  maker            | "a mosaicist's name"
  islands          | "something that one town can offer another"
  rite             | "a verb"
  farewell         | "something that comes and goes"
  office           | "an occupation"
  heirs            | "somebody to leave money to"
  ending           | "whatever was left in charge"
}

// A word, and what it would mean for the town's history.
pub data Reading { word: Text, meaning: Text }

pub const readings_per_question = 3

// Which of a question's readings is meant.
pub type Choice = Int where 0 <= it < readings_per_question

// A question's words are close enough in width for all of them to fit the same hole.
table entry(question: Question, choice: Choice) -> (Str, Str) {
  :god      | 0 => ("NEREUS", "The town prayed to the Old Man of the Sea, as fishing villages did.")
  :god      | 1 => ("HERMES", "The town's patron was the god of merchants, and of thieves.")
  :god      | _ => ("HECATE", "The town kept the witch goddess's rites, on the beach, after dark.")
  :founders | 0 => ("SLAVES", "Runaways founded Halcyra, and chose a bay that no master could find.")
  :founders | 1 => ("PIRATES", "Halcyra began as a robbers' nest, and was still proud of it.")
  :founders | _ => ("PRIESTS", "Halcyra was a shrine first, and the town grew up to feed pilgrims.")
  :trade    | 0 => ("PURPLE", "It grew rich on sea-snail dye, and could be smelled a mile offshore.")
  :trade    | 1 => ("PEARLS", "It grew rich on oyster beds, and on divers who seldom saw forty.")
  :trade    | _ => ("SILVER", "It grew rich on a mine in the hills, and the harbor was a sideline.")
  :custom   | 0 => ("VOW", "Each floor pays a debt to heaven, promised in a storm.")
  :custom   | 1 => ("LAW", "The rich were made to pave the town, so every floor is a tax return.")
  :custom   | _ => ("LOT", "Each year a name was drawn from a jar, and the loser bought a floor.")
  :ruler    | 0 => ("TYRANT", "One man seized the town, and bought its silence with hot water.")
  :ruler    | 1 => ("SENATE", "A few old families ran the town, and took turns to be generous.")
  :ruler    | _ => ("PEOPLE", "Halcyra was a democracy, and voted itself a bath.")
  :lamp     | 0 => ("GUARD", "The light was a charity, and made this the safest port on the coast.")
  :lamp     | 1 => ("WRECK", "The light was a false one, and the town lived on what washed up.")
  :lamp     | _ => ("COUNT", "The lighthouse was a toll booth, and no ship slipped by at night.")
  :calamity | 0 => ("FLOOD", "A great wave took the old town, and these streets are its rebuilding.")
  :calamity | 1 => ("FEVER", "A plague halved the town, and the survivors spent what they inherited.")
  :calamity | _ => ("WHALE", "A stranded whale made everybody rich, and paid for a building boom.")
  :longing  | 0 => ("WIFE", "Halcyra's women went to sea, and its men stayed home and wrote verse.")
  :longing  | 1 => ("GOLD", "The town had bankers, and one of them lost everything in one cargo.")
  :longing  | _ => ("KING", "A party in the town was plotting to bring an exiled king ashore.")
  :maker    | 0 => ("DORIS", "The best workshop in town was run by a local woman.")
  :maker    | 1 => ("FELIX", "The town sent to Italy for its best mosaicist, and for its fashions.")
  :maker    | _ => ("LYDIA", "The best mosaicist came from the east, and brought the blue glass.")
  :islands  | 0 => ("PEACE", "The long feud with the islands ended in a treaty.")
  :islands  | 1 => ("DEATH", "Halcyra made war on the islands, which have been empty ever since.")
  :islands  | _ => ("BREAD", "Halcyra fed the islands through a famine, and owned them afterward.")
  :rite     | 0 => ("FEED", "The dolphins were sacred, and were kept at the public expense.")
  :rite     | 1 => ("HUNT", "The dolphins on all these floors aren't mascots. They're the menu.")
  :rite     | _ => ("RACE", "The town held a regatta against the dolphins, and never won it.")
  :farewell | 0 => ("WIND", "The dead were burned and scattered, so we'll never find a cemetery.")
  :farewell | 1 => ("MOON", "The dead were set adrift by night, on the highest tide of the month.")
  :farewell | _ => ("DAWN", "The dead were buried facing east, and were expected to get up again.")
  :office   | 0 => ("PILOT", "The harbor was silting up, and only Myrto could bring a ship in.")
  :office   | 1 => ("JUDGE", "A woman could sit in judgment here, as she could nowhere else.")
  :office   | _ => ("THIEF", "The town kept an official thief, to rob its rivals, and mourned her.")
  :heirs    | 0 => ("POOR", "The late town had a soup kitchen, and needed one.")
  :heirs    | 1 => ("CATS", "The granary cats held property, and outlasted most of the citizens.")
  :heirs    | _ => ("CREW", "Shipmates counted as kin, and inherited ahead of any cousin.")
  :ending   | 0 => ("WAVES", "The coast sank, and the last families rowed away over their own street.")
  :ending   | 1 => ("DUNES", "Sand buried the town by inches, which is why its floors have lasted.")
  :ending   | _ => ("ENEMY", "The town fled from a fleet, but stopped first to lay one more floor.")
}

pub fn Question.reading(self, choice: Choice) -> Reading {
  (word, meaning) = entry(self, choice)
  Reading { word, meaning }
}

pub fn Question.readings(self) -> List<Reading> {
  List.filled_by(readings_per_question, choice => @reading(choice))
}

// The width of the hole that this word leaves. It's midway between the readings' widths, so that
// measuring alone never settles the question.
pub fn Question.space(self) -> Int {
  widths = @readings().map(reading => width(reading.word)).sorted()
  (widths[0] + widths[widths.size - 1]) / 2
}

// Returns none for a word that no scholar has thought of.
pub fn Question.meaning_of(self, word: Str) -> Text? {
  @readings().first_where(reading => reading.word == word)?.meaning
}

test "every reading fits its question's hole" {
  question = each(Question.all)
  expect question.readings().all(reading => (width(reading.word) - question.space()).abs() <= 1)
}

test "only a known reading has a meaning" {
  expect Question.ruler.meaning_of("PEOPLE") == "Halcyra was a democracy, and voted itself a bath."
  expect Question.ruler.meaning_of("PURPLE") is none
}
