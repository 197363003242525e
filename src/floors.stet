// The plan of the site: what each floor is called, when its trench is opened, and its pictures.

pub const seasons = 3

pub type Season = Int where 1 <= it <= seasons

pub table Floor | season: Season | title: Str {
  court         | 1              | "The Dolphin Court"
  merchant      | 1              | "The House of Philo"
  baths         | 1              | "The Baths"
  lighthouse    | 2              | "The Lighthouse"
  dining_room   | 2              | "The Poet's Dining Room"
  council       | 2              | "The Council Hall"
  shrine        | 3              | "The Shrine on the Point"
  tomb          | 3              | "The Tomb of Myrto"
  quay          | 3              | "The Last Quay"
}

pub fn Floor.number(self) -> Int { Int(self) + 1 }

pub fn Floor.numbered(number: Int) -> Floor? {
  Floor.all.first_where(floor => floor.number() == number)
}

// A floor's panel is brushed first, and its border on another day.
pub type Part = panel | border

pub table picture(floor: Floor, part: Part) -> Str {
  :court       | :panel  => "Two dolphins tow a boat full of very small, very seasick people."
  :court       | :border => "A band of waves, in which one fish is swimming the wrong way."
  :merchant    | :panel  => "A stout man, shown twice life size, is being admired by dolphins."
  :merchant    | :border => "Money bags, alternating with slightly larger money bags."
  :baths       | :panel  => "A dolphin holds out a towel. A drain has swallowed part of the text."
  :baths       | :border => "Pairs of sandals, all pointing toward the hot room."
  :lighthouse  | :panel  => "A tower in black and gold. The dolphins look up at it, or past it."
  :lighthouse  | :border => "Ships sail round the edge, nose to tail, in a sea of green glass."
  :dining_room | :panel  => "A man on a rock gazes out to sea. A dolphin appears to be yawning."
  :dining_room | :border => "Among fish bones and nutshells, all in mosaic, the poem goes on."
  :council     | :panel  => "Dolphins in a ring, each with its mouth open and none listening."
  :council     | :border => "A key pattern, worn flat where latecomers stood."
  :shrine      | :panel  => "The finest floor yet: nine dolphins, with eyes of real shell."
  :shrine      | :border => "Garlands, and a child's footprint in the mortar."
  :tomb        | :panel  => "An old woman rides a dolphin, sidesaddle, with evident impatience."
  :tomb        | :border => "Poppies, and a line added by a less practiced hand."
  :quay        | :panel  => "One dolphin, in pebbles and broken pots. It's heading out to sea."
  :quay        | :border => "The pattern stops halfway round. A heap of unused stones lies by it."
}

// A gap is named by its floor and a letter, as in 2b.
pub data GapId { floor: Floor, letter: Char }

pub fn GapId.label(self) -> Text { "{@floor.number()}{@letter}" }

// A line is named by its floor and its place there, as in 2.6. They're counted from 1, from the top
// of the panel on through the border.
pub data LineId { floor: Floor, number: Int }

pub fn LineId.label(self) -> Text { "{@floor.number()}.{@number}" }
