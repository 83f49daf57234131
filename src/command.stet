// Reads what the player types.
import ./cast { Cast }
import ./evidence { Snake, everyone }

pub type Command =
  | olive(Snake)
  | name(Snake)
  | cross(List<Snake>)
  | uncross(List<Snake>)
  | notes
  | look
  | hint
  | help
  | quit

pub type Mistake =
  | blank
  | not_a_command
  | olive_for_nobody
  | name_of_nobody
  | cross_for_nobody
  | uncross_for_nobody
  | no_such_snake
  | only_a_name(Snake)

pub fn parse(line: Str, cast: Cast) -> Command {
  lowered = line.lower_ascii()
  match verb_of(lowered) {
    "cross" | "x" => :cross(read_list_freely(lowered, cast) else fail Mistake.cross_for_nobody)
    "uncross" => :uncross(read_list_freely(lowered, cast) else fail Mistake.uncross_for_nobody)
    else => read_strictly(lowered, cast)
  }
}

// The first word, up to any comma, as in "x,b".
fn verb_of(line: Str) -> Str? { (try trimmed(line).words().first()).cut(',').0 }

// A cross can be rubbed out, so its list may be written as a person would. Returns the snakes after
// the verb, or none if there aren't any.
fn read_list_freely(line: Str, cast: Cast) -> List<Snake>? {
  // A comma counts as a space even after a full stop, so commas go before the line is trimmed.
  spaced = line.replace(",", " ")
  var snakes = List<Snake>()
  for at, word in trimmed(spaced).words() {
    is_verb = at == 0
    if is_verb or word is "and" | "off" | "out" { continue }
    snakes.push(find(word, cast) else fail Mistake.no_such_snake)
  }

  if snakes.is_empty() { none } else { snakes }
}

// Olives and the one guess can't be taken back, so no word or comma is passed over, and a line that
// might mean something else is refused.
fn read_strictly(line: Str, cast: Cast) -> Command {
  match trimmed(line).words().list() {
    [] => fail Mistake.blank
    ["notes"] => :notes
    ["look" | "quarrel"] => :look
    ["hint"] => :hint
    ["help" | "rules" | "?"] => :help
    ["quit" | "exit" | "q"] => :quit
    ["olive" | "o" | "give" | "feed"] | ["give", "olive"] => fail Mistake.olive_for_nobody
    ["name" | "accuse"] => fail Mistake.name_of_nobody
    ["olive" | "o" | "give" | "feed", who]
      | ["olive", "to" | "for", who]
      | ["give" | "feed", who, "an", "olive"]
      | ["give", "olive", who]
      | ["give", "olive", "to", who]
      | ["give", "an", "olive", "to", who] =>
        :olive(find(who, cast) else fail Mistake.no_such_snake)
    ["name" | "accuse", who] => :name(find(who, cast) else fail Mistake.no_such_snake)
    [who] => fail Mistake.only_a_name(find(who, cast) else fail Mistake.not_a_command)
    else => fail Mistake.not_a_command
  }
}

fn trimmed(line: Str) -> Str { line.trim().trim_chars(ascii_set(".!")) }

// An initial will do, since no two share one. A longer start of a name may be a plain word, as in
// "give in".
fn find(word: Str, cast: Cast) -> Snake? {
  everyone.first_where(snake => {
    name = cast.name(snake).lower_ascii()
    word == name or (word.size == 1 and name.starts_with(word))
  })
}
