// The snakes' names and colors. These, and all other matters of manner, come from the seed alone,
// by generators that take no part in the deal.
import colors { ColorSupport }
import random { Rng }
import ./evidence { Snake, everyone, snake_count }

// Each snake has its own initial, so that one letter is enough to type.
const names_by_initial: [[Str; 3]; snake_count] = [
  ["Agnes", "Alfred", "Audrey"],
  ["Basil", "Beryl", "Bernard"],
  ["Clive", "Cynthia", "Cedric"],
  ["Doris", "Dennis", "Daphne"],
  ["Edna", "Ernest", "Enid"],
  ["Fergus", "Flora", "Felix"],
  ["Gladys", "Gordon", "Gwen"],
  ["Horace", "Hilda", "Hubert"],
  ["Ingrid", "Ivor", "Irene"],
  ["Jasper", "Joyce", "Julian"],
  ["Keith", "Kitty", "Kenneth"],
  ["Lavinia", "Lionel", "Lois"],
]

table Crayon | ansi256: Int | ansi16: Int {
  scarlet    | 196          | 91
  brick      | 131          | 31
  tangerine  | 208          | 33
  dandelion  | 220          | 93
  lime       | 112          | 92
  fern       | 28           | 32
  seafoam    | 43           | 36
  sky        | 75           | 96
  cobalt     | 27           | 34
  violet     | 135          | 94
  magenta    | 163          | 35
  carnation  | 211          | 95
}

pub type Purpose = casting | quarrel | head | tangle | olives | farewell

pub type Cast { seed: Int, names: List<Text>, crayons: List<Crayon>, palette: ColorSupport }
  claim @names.size == snake_count and @crayons.size == snake_count

pub fn Cast.new(seed: Int, palette: ColorSupport) -> Cast uses nothing {
  claim never panics

  var rng = generator(seed, :casting, 0)
  var names = List<Text>(), crayons = copy Crayon.all
  for choices in names_by_initial { names.push(pick(edit rng, choices)) }
  rng.shuffle(edit crayons)
  Cast { seed, names, crayons, palette }
}

// Each purpose has its own generator for each snake, so that asking twice gets the same answer.
pub fn Cast.rng_for(self, purpose: Purpose, snake: Snake = 0) -> Rng {
  generator(@seed, purpose, snake)
}

fn generator(seed: Int, purpose: Purpose, snake: Snake) -> Rng {
  random.stream(seed, 1 + Int(purpose) * snake_count + snake)
}

pub fn pick(edit rng: Rng, choices: [Str]) -> Text { choices[rng.below(choices.size)] }

pub fn Cast.name(self, snake: Snake) -> Str { @names[snake] }

// As in "Agnes, Basil and Clive".
pub fn Cast.list(self, snakes: [Snake], conjunction: Str = "and") -> Text {
  match snakes {
    [] => "nobody"
    [only] => @name(only)
    else => {
      last = snakes.size - 1
      "{snakes[..last].map(snake => @name(snake)).join(", ")} {conjunction} {@name(snakes[last])}"
    }
  }
}

// Returns the text in this snake's crayon.
pub fn Cast.paint(self, snake: Snake, text: Str) -> Text {
  match @palette {
    :plain | :no_color => text
    :ansi16 => "\u{1b}[{@crayons[snake].ansi16}m{text}\u{1b}[0m"
    :ansi256 | :true_color => "\u{1b}[38;5;{@crayons[snake].ansi256}m{text}\u{1b}[0m"
  }
}

pub fn Cast.paint_names(self, text: Str) -> Text {
  var painted: Text = text
  for snake in everyone {
    painted = painted.replace(@name(snake), @paint(snake, @name(snake)))
  }

  painted
}
