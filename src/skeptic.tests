// A reader who takes no step on trust. Every fact in the sentence has to be true, and the facts
// have to be enough. It shares nothing with the reasoning, and looks only at the words.
import ./cast { Cast }
import ./evidence { Evidence, Food, Olive, Snake, everyone }

pub data Skeptic { cast: Cast, evidence: Evidence }

// A taster, and an eater that it can't be tasting.
type Exclusion = (Snake, Snake)

fn words_of(text: Str) -> List<Text> {
  text.words().map(word => "{word.trim_chars(ascii_set(",:")).trim_suffix("'s")}")
}

fn foods_in(text: Str) -> List<Food> { words_of(text).filter_map(word => Food.from_name(word)) }

fn Skeptic.snakes_in(self, text: Str) -> List<Snake> {
  words_of(text).filter_map(word => everyone.first_where(snake => @cast.name(snake) == word))
}

fn Skeptic.said(self, snake: Snake) -> List<Food> {
  match @evidence.reports[snake].tastes {
    :one(food) => [food]
    :both(food, other) => [food, other]
  }
}

fn Skeptic.ate(self, snake: Snake) -> Food { @evidence.reports[snake].dish }

fn Skeptic.objectors(self, eater: Snake) -> List<Snake> {
  olive = @evidence.olives.first_where(each => each.eater == eater) else panic("it had no olive")
  olive.objectors
}

// Checks one step, and returns whom it clears.
pub fn Skeptic.check(self, step: Str) -> List<Snake> {
  (subject, some(rest)) = step.cut_text(" attached") else panic("a step says who is attached")
  cleared = @snakes_in(subject)
  @check_each_dish_is_told_once(step)
  sentences = rest.trim_suffix(".").split('.').list()
  if rest.starts_with(". Suppose that") {
    for suspect in cleared { @check_chain(sentences[2..], suspect) }
    return cleared
  }

  argument = sentences[0]
  exclusions = sentences[1..].flat_map(sentence => @check_excuse(sentence))

  // "Too" says that the cleared snakes ate the same, which a liar's step has nothing to do with.
  is_about_a_lie = argument.contains("making things up")
  expect sentences[1..].all(sentence => sentence.contains(" too, ") != is_about_a_lie)
  for suspect in cleared {
    if is_about_a_lie {
      @check_lie(argument, suspect, exclusions)
    } else if argument.contains("couldn't be tasting") {
      @check_need(argument, suspect, exclusions)
    } else if argument.contains("be tasting") {
      @check_crowd(argument, suspect, exclusions)
    } else {
      @check_olive(argument, suspect)
    }
  }

  cleared
}

// An excuse begins with its eater's dish, so this also catches a second excuse for one eater.
fn Skeptic.check_each_dish_is_told_once(self, step: Str) {
  var told = Set<Snake>(), subject = List<Snake>()
  for word in step.words() {
    if word == "ate" {
      expect subject.all(snake => not told.has(snake))
      told.extend(subject)
    }

    if not word.ends_with(".") and @snakes_in(word) is [snake] {
      subject.push(snake)
    } else if word != "and" {
      subject.clear()
    }
  }
}

fn Skeptic.check_olive(self, argument: Str, suspect: Snake) {
  named = @snakes_in(argument)
  eater = named[0]
  objectors = @objectors(eater)
  if argument.contains("goes untasted") {
    expect objectors.is_empty() and suspect != eater
  } else if argument.contains("two objections") {
    expect objectors.size == 2 and (suspect == eater or objectors.has(suspect))
  } else {
    expect argument.contains("can't have three neighbors")
    expect objectors.size == 3 and named[1..] == objectors and not objectors.has(suspect)
  }
}

// Reads who is said to taste what, and on how many sides.
fn Skeptic.check_taste(self, argument: Str, suspect: Snake) -> (Snake, Food, Int) {
  ([taster], [food]) = (@snakes_in(argument), foods_in(argument)) else panic("one snake, one food")
  sides = if argument.contains("on both sides") { 2 } else { 1 }
  expect taster != suspect and @said(taster).count(each => each == food) == sides

  // A snake surely can taste what's in its own mouth, so the step has to say that it means
  // another's.
  expect argument.contains("from a neighbor") == (@ate(taster) == food)
  (taster, food, sides)
}

fn Skeptic.check_lie(self, argument: Str, suspect: Snake, exclusions: [Exclusion]) {
  (liar, food, sides) = @check_taste(argument, suspect)
  expect @sources(liar, food, none, exclusions).size < sides
}

fn Skeptic.check_need(self, argument: Str, suspect: Snake, exclusions: [Exclusion]) {
  (taster, food, sides) = @check_taste(argument, suspect)
  expect @sources(taster, food, suspect, exclusions).size < sides

  // The "or" says that this snake makes the difference, so with it there must be sources enough.
  expect @sources(taster, food, none, exclusions).size == sides
}

fn Skeptic.check_crowd(self, argument: Str, suspect: Snake, exclusions: [Exclusion]) {
  (before, some(after)) = argument.cut_text(" be tasting ") else panic("guests come first")
  guests = @snakes_in(before)
  [host] = @snakes_in(after) else panic("one host")
  foods = foods_in(after)
  expect @ate(suspect) == foods[0]
  expect host != suspect and not guests.has(suspect) and Set.of(guests).size == guests.size
  for guest in guests {
    expect @said(guest).has(foods[0]) and @sources(guest, foods[0], suspect, exclusions) == [host]
  }

  if after.contains("only two sides") {
    expect guests.size > 2
  } else {
    expect guests.size == 2 and @said(host).has(foods[1])
    expect guests.all(guest => @ate(guest) != foods[1])
  }
}

// Everyone that the step leaves able to give the taster this food.
fn Skeptic.sources(
  self,
  taster: Snake,
  food: Food,
  suspect: Snake?,
  exclusions: [Exclusion],
) -> List<Snake> {
  everyone.filter(
    eater => @ate(eater) == food
      and eater != taster
      and eater != suspect
      and not exclusions.has((taster, eater))
  )
}

// As in "Beryl ate fish too, but didn't taste Cynthia's olive, and tastes only figs, while Doris
// ate eggs". A clause is about all the sentence's eaters, unless it names some of them.
fn Skeptic.check_excuse(self, sentence: Str) -> List<Exclusion> {
  (subject, some(rest)) = sentence.cut_text(", but ") else panic("an excuse has a but")
  var with_dish_told = @check_dishes(subject), exclusions = List<Exclusion>()
  var clauses = rest.replace(", while ", ", and ").split_text(", and ").map(clause => "{clause}")
  if clauses[clauses.size - 1].contains(" ate ") {
    with_dish_told.append(@check_dishes(clauses.pop() else panic("there is a clause")))
  }

  var with_tastes_told = Set<Snake>()
  for clause in clauses {
    verb = ["didn't taste ", "had an olive", "tastes only", "taste only"].first_where(
      each => clause.contains(each)
    ) else panic("no such excuse")
    (before, some(after)) = clause.cut_text(verb) else panic("it has that verb")
    eaters = @snakes_in(if before.is_empty() { subject } else { before })
    for eater in eaters {
      tasters = if verb == "didn't taste " {
        expect @snakes_in(after).all(taster => not @objectors(taster).has(eater))
        @snakes_in(after)
      } else if verb == "had an olive" {
        expect @snakes_in(after).all(taster => not @objectors(eater).has(taster))
        @snakes_in(after)
      } else {
        expect @said(eater).size == 2 and Set.of(foods_in(after)) == Set.of(@said(eater))
        expect not with_tastes_told.has(eater)
        with_tastes_told.add(eater)
        with_dish_told.filter(taster => not @said(eater).has(@ate(taster)))
      }

      expect @snakes_in(subject).has(eater) and not tasters.is_empty()
      exclusions.append(tasters.map(taster => (taster, eater)))
    }
  }

  exclusions
}

// As in "Ivor ate fish and Lois ate eggs". Returns those whose dishes it tells.
fn Skeptic.check_dishes(self, clause: Str) -> List<Snake> {
  var eaters = List<Snake>()
  for word in words_of(clause) {
    eaters.append(@snakes_in(word))
    if Food.from_name(word) is some(food) {
      expect eaters.all(eater => @ate(eater) == food)
      eaters.clear()
    }
  }

  expect eaters.is_empty()
  @snakes_in(clause)
}

// Reads a chain from its first sentence to its last, which has to be a dead end.
fn Skeptic.check_chain(self, sentences: [Str], suspect: Snake) {
  var beside = List<(Snake, Snake)>(), apart = List<Exclusion>(), topics = Set<Text>()
  for sentence in sentences[..sentences.size - 1] {
    expect not @snakes_in(sentence).has(suspect)

    // The same grounds, such as what a snake tastes, aren't given twice.
    (grounds, _) = sentence.cut_text(" so ")
    expect not topics.has(grounds)
    topics.add(grounds)

    if sentence.contains("can't lie") or sentence.contains("no side left") {
      (snake, others) = @check_parting(sentence, beside)
      apart.append(others.flat_map(other => [(snake, other), (other, snake)]))
    } else {
      (snake, others) = @check_joining(sentence, suspect, apart)
      beside.append(others.flat_map(other => [(snake, other), (other, snake)]))
    }
  }

  dead_end = sentences[sentences.size - 1]
  if dead_end.contains("couldn't be tasting") {
    (taster, food, sides) = @check_taste(dead_end, suspect)
    expect @sources(taster, food, suspect, apart).size < sides
  } else {
    [a, b] = @snakes_in(dead_end) else panic("two snakes clash")
    expect dead_end.contains("neighbors") and beside.has((a, b)) and apart.has((a, b))
  }
}

// Returns a snake, and those whom the sentence puts beside it.
fn Skeptic.check_joining(
  self,
  sentence: Str,
  suspect: Snake,
  apart: [Exclusion],
) -> (Snake, List<Snake>) {
  var others = @snakes_in(sentence)
  snake = others.pop() else panic("it's about a snake")
  if foods_in(sentence) is [food] {
    expect sentence.contains("left to give") and @sources(snake, food, suspect, apart) == others
    expect @said(snake).count(each => each == food) == others.size
  } else {
    expect sentence.contains(" tasted ") and others.all(other => @objectors(snake).has(other))
  }

  (snake, others)
}

// Returns a snake, and those whom the sentence keeps from it.
fn Skeptic.check_parting(self, sentence: Str, beside: [(Snake, Snake)]) -> (Snake, List<Snake>) {
  (grounds, some(outcome)) = sentence.cut_text(" so ") else panic("a link has a so")
  named = @snakes_in(grounds)
  others = @snakes_in(outcome)
  if grounds.contains("didn't taste") {
    eater = named[named.size - 1]
    expect named.all(snake => not @objectors(eater).has(snake))
    return (eater, named[..named.size - 1])
  }

  snake = named[0]
  if grounds.contains("in a row") {
    expect 3 <= named.size < 11 and Set.of(named).size == named.size
    expect others == [snake, named[named.size - 1]]
    for at in 1..named.size { expect beside.has((named[at - 1], named[at])) }
    return (snake, others[1..])
  }

  expect named[1..].all(neighbor => beside.has((snake, neighbor)) and not others.has(neighbor))
  if grounds.contains("tastes only") {
    expect @said(snake).size == 2 and Set.of(foods_in(grounds)) == Set.of(@said(snake))
    expect others.all(other => not @said(snake).has(@ate(other)))
  } else if grounds.contains("lies between") {
    expect Set.of(named).size == 3
  } else {
    ([_, neighbor], [food]) = (named, foods_in(grounds)) else panic("one neighbor, one food")
    expect grounds.contains("other side") and @said(snake).has(food) and @ate(neighbor) != food
    expect others.all(other => @ate(other) != food)
  }

  (snake, others)
}
