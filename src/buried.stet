// What lies under the soil. This file spoils the game, and only the dig may read it.
import random
import ./floors { Floor, LineId, Part }
import ./questions { Choice, Question, readings_per_question }

// The seed decides what really happened in the town.
fn true_choice(seed: Int, question: Question) -> Choice {
  var rng = random.stream(seed, Int(question))
  rng.below(readings_per_question)
}

pub fn true_word(seed: Int, question: Question) -> Text {
  question.reading(true_choice(seed, question)).word
}

// For a question such as `god`, ?god is a hole where its word stood, =god is that word intact, and
// *god is its clue.
//
// Each question has either its word or its clue on some floor of the season in which it's first
// asked. Some of the fixed words are there to tempt a scholar who only counts parallels.
fn template(floor: Floor, part: Part) -> Str {
  match (floor, part) {
    (:court, :panel) => """
      THANKS BE TO ?god
      WHO SENT DOLPHINS TO LEAD US HERE
      WHEN WE WERE ONLY ?founders
      LAID BY =custom
      """
    (:court, :border) => """
      *founders
      EACH YEAR WE OFFER BREAD AND SALT
      """
    (:merchant, :panel) => """
      PHILO MADE HIS FORTUNE IN ?trade
      AND THE PEOPLE LOVE HIM
      THANKS BE TO =god
      LAID BY ?custom
      """
    (:merchant, :border) => """
      NO PIRATES EVER TOUCHED MY GOLD
      THANKS BE TO FORTUNE
      """
    (:baths, :panel) => """
      THE ?ruler GAVE THESE BATHS
      *trade
      LAID BY ?custom
      """
    (:baths, :border) => """
      *ruler
      NO SINGING
      """
    (:lighthouse, :panel) => """
      THIS LAMP WAS LIT TO ?lamp SHIPS
      IN THE YEAR OF THE ?calamity
      *islands
      TITUS MADE THIS
      """
    (:lighthouse, :border) => "*lamp"
    (:dining_room, :panel) => """
      ?maker MADE THIS
      IN THE YEAR OF THE =calamity
      ALL NIGHT I WATCH THE HARBOR FOR MY ?longing
      """
    (:dining_room, :border) => "*longing"
    (:council, :panel) => """
      TO THE ISLANDS WE OFFER ?islands
      VOTED IN THE YEAR OF THE ?calamity
      MAY THE DOLPHINS GUARD SHIPS AND MEN
      =maker MADE THIS
      """
    (:council, :border) => """
      MENDED IN THE YEAR OF THE DROUGHT
      SPEAK BRIEFLY
      """
    (:shrine, :panel) => """
      EACH SPRING WE ?rite THE DOLPHINS
      AND TRUST OUR SONS TO THE WAVES
      YOU WHO ARE LOST GO WITH THE ?farewell
      """
    (:shrine, :border) => """
      THE POOR MAY PRAY FOR NOTHING
      STRANGER GO WITH THE GODS
      """
    (:tomb, :panel) => """
      HERE LIES MYRTO FORTY YEARS OUR ?office
      SHE LEFT HER ALL TO THE ?heirs
      *rite
      GO WITH THE =farewell
      """
    (:tomb, :border) => """
      *office
      NOW WHO WILL FEED THE GULLS
      """
    (:quay, :panel) => """
      WE LEAVE HALCYRA TO THE ?ending
      AND THE KEYS TO THE =heirs AS MYRTO DID
      LITTLE TOWN GO WITH THE ?farewell
      """
    (:quay, :border) => """
      *ending
      WHOEVER FINDS THIS WE WERE HAPPY HERE
      """
  }
}

// A line that points to the true reading without using its word.
table clue(question: Question, choice: Choice) -> Str {
  :founders | 0 => "WE THREW OUR CHAINS INTO THE BAY"
  :founders | 1 => "NO SHIP THAT MET US WENT HOME FULL"
  :founders | 2 => "WE BROUGHT THE HOLY FIRE IN A JAR"
  :trade    | 0 => "PHILO AND HIS DYERS MUST RINSE FIRST"
  :trade    | 1 => "PHILO AND HIS DIVERS PAY HALF"
  :trade    | 2 => "PHILO AND HIS MINERS MUST RINSE FIRST"
  :ruler    | 0 => "ONE MAN SPOKE AND NONE DARED ASK THE COST"
  :ruler    | 1 => "THIRTY GRAY BEARDS DEBATED EVERY TAP"
  :ruler    | 2 => "EVERY HAND WENT UP AND EVERY HOUSE PAID"
  :lamp     | 0 => "FIFTY WINTERS AND NOT A KEEL LOST"
  :lamp     | 1 => "WHAT THE ROCKS TAKE WE SHARE"
  :lamp     | 2 => "A PENNY A MAST AND WE MISS NONE"
  :longing  | 0 => "THE TIDE GOES OUT AND WITH IT GOES MY LIFE"
  :longing  | 1 => "THE TIDE GOES OUT AND I AM GROWING OLD"
  :longing  | 2 => "THE TIDE GOES OUT AND I FORGET TO SING"
  :islands  | 0 => "ISLANDERS MAY LAND NOW THE FEUD IS DONE"
  :islands  | 1 => "SINK ANY BOAT FROM THE ISLANDS"
  :islands  | 2 => "GRAIN BOATS FOR THE ISLANDS LOAD FIRST"
  :rite     | 0 => "EACH SPRING SHE THREW THE FIRST SPRAT"
  :rite     | 1 => "EACH SPRING SHE THREW THE FIRST SPEAR"
  :rite     | 2 => "EACH SPRING SHE ROWED AND CAME SECOND"
  :office   | 0 => "SHE KNEW EVERY SHOAL"
  :office   | 1 => "SHE ALWAYS HEARD BOTH SIDES"
  :office   | 2 => "NO LOCK EVER KEPT HER WAITING"
  :ending   | 0 => "FISH SWIM IN THE LOWER STREET"
  :ending   | 1 => "EACH MORNING WE DIG OUT OUR DOORS"
  :ending   | 2 => "TWO HUNDRED SAILS AND NONE OF THEM OURS"
  _         | _ => panic("a template asks for a clue that nobody wrote")
}

fn find_clues() -> Map<Question, LineId> {
  var found = Map<Question, LineId>()
  for floor in Floor.all {
    for at, line in template(floor, :panel).lines() + template(floor, :border).lines() {
      if line.starts_with("*") { found[question_in(line)] = LineId { floor, number: at + 1 } }
    }
  }

  found
}

// This stays private, since the limits in package.stet don't guard a public constant.
const clue_lines: Map<Question, LineId> = find_clues()

// Where the question's clue lies, if it has one. That's the same in every town.
pub fn clue_line(question: Question) -> LineId? { clue_lines.get(question) }

pub type Laid = word(Text) | hole(Question)

fn question_in(token: Str) -> Question {
  Question.from_name(token[1..]) else panic("a template names an unknown question")
}

fn lay(seed: Int, token: Str) -> List<Laid> {
  match token[0] {
    '?' => [:hole(question_in(token))]
    '=' => [:word(true_word(seed, question_in(token)))]
    '*' => {
      question = question_in(token)
      clue(question, true_choice(seed, question)).words().map(word => Laid.word(word))
    }
    else => [:word(token)]
  }
}

pub fn lines(seed: Int, floor: Floor, part: Part) -> List<List<Laid>> {
  template(floor, part)
    .lines()
    .map(line => { line.words().list().flat_map(token => lay(seed, token)) })
}
