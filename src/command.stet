// Reads what the player types. Olives and the one guess can't be taken back, so a line that might
// mean something else is refused.
import ./cast { Cast }
import ./evidence { Snake, everyone }

pub type Command =
  | olive(Snake)
  | name(Snake)
  | cross(List<Snake>)
  | uncross(List<Snake>)
  | notes
  | look
  | hint
  | help
  | quit

pub type Mistake =
  | blank
  | not_a_command
  | olive_for_nobody
  | name_of_nobody
  | cross_for_nobody
  | uncross_for_nobody
  | no_such_snake
  | only_a_name(Snake)

pub fn parse(line: Str, cast: Cast) -> Command {
  // A cross can be rubbed out, so its list may be written more freely than an olive or the guess.
  is_list = is_line_of_crosses(line)
  lowered = if is_list { tidy(line.replace(",", " ")) } else { tidy(line) }
  words = lowered.words().filter(word => not (is_list and word is "and" | "off" | "out"))
  match words {
    [] => fail Mistake.blank
    ["notes"] => :notes
    ["look" | "quarrel"] => :look
    ["hint"] => :hint
    ["help" | "rules" | "?"] => :help
    ["quit" | "exit" | "q"] => :quit
    ["olive" | "o" | "give" | "feed"] | ["give", "olive"] => fail Mistake.olive_for_nobody
    ["name" | "accuse"] => fail Mistake.name_of_nobody
    ["olive" | "o" | "give" | "feed", who]
      | ["olive", "to" | "for", who]
      | ["give" | "feed", who, "an", "olive"]
      | ["give", "olive", who]
      | ["give", "olive", "to", who]
      | ["give", "an", "olive", "to", who] =>
        :olive(find(who, cast) else fail Mistake.no_such_snake)
    ["name" | "accuse", who] => :name(find(who, cast) else fail Mistake.no_such_snake)
    ["cross" | "x"] => fail Mistake.cross_for_nobody
    ["uncross"] => fail Mistake.uncross_for_nobody
    ["cross" | "x", ..] => :cross(find_all(words[1..], cast))
    ["uncross", ..] => :uncross(find_all(words[1..], cast))
    [who] => fail Mistake.only_a_name(find(who, cast) else fail Mistake.not_a_command)
    else => fail Mistake.not_a_command
  }
}

fn tidy(line: Str) -> Text { line.trim().trim_chars(ascii_set(".!")).lower_ascii() }

fn is_line_of_crosses(line: Str) -> Bool {
  lowered = tidy(line)
  first = lowered.words().first() else return false
  first.cut(',').0 is "cross" | "x" | "uncross"
}

fn find_all(words: [Str], cast: Cast) -> List<Snake> {
  words.map(word => find(word, cast) else fail Mistake.no_such_snake)
}

// An initial will do, since no two share one. A longer start of a name may be a plain word, as in
// "give in".
fn find(word: Str, cast: Cast) -> Snake? {
  everyone.first_where(snake => {
    name = cast.name(snake).lower_ascii()
    word == name or (word.size == 1 and name.starts_with(word))
  })
}
