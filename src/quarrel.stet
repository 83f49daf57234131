// Puts the evidence into the snakes' own words. Each list of phrases is shuffled and dealt
// out, so that no two snakes use the same one.
import random { Rng }
import ./cast { Cast }
import ./evidence { Evidence, Olive, Tastes, everyone }
import ./page { Page }

const table_manners: List<Text> = [
  "with a mouthful of FOOD",
  "nose-deep in FOOD",
  "swallowing FOOD sideways",
  "gulping FOOD",
  "on a third helping of FOOD",
  "eating FOOD very daintily",
  "halfway through a dish of FOOD",
  "bolting FOOD",
  "hiccuping through its FOOD",
  "eating FOOD with its eyes shut",
  "unhinging its jaw for more FOOD",
  "licking FOOD off its chin",
  "eating FOOD upside down",
  "nibbling FOOD",
]

const complaints_of_one: List<Text> = [
  "Somebody has been eating FOOD again.",
  "I am sick of tasting FOOD.",
  "Who is having FOOD? I'm getting every bite.",
  "I can taste FOOD, and I didn't ask to.",
  "Must I taste FOOD at this hour?",
  "I have somebody else's FOOD in my mouth.",
  "I'm getting FOOD. I don't want to be getting FOOD.",
  "Will whoever is making me taste FOOD kindly stop?",
  "Another morning of tasting FOOD.",
  "One of you is having FOOD. I have a tongue, you know.",
  "I don't complain. I merely mention that I taste FOOD.",
  "Oh, lovely. Secondhand FOOD.",
]

const complaints_of_two: List<Text> = [
  "It's FOOD on one side of me and OTHER on the other.",
  "I'm tasting FOOD and OTHER. Together.",
  "Why must I taste FOOD with OTHER?",
  "First I get FOOD, and then, from the other side, OTHER.",
  "Do you know how FOOD and OTHER taste at once? I do.",
  "I am caught between FOOD and OTHER.",
]

const complaints_of_a_double: List<Text> = [
  "I'm getting FOOD from both sides.",
  "It's FOOD to the left of me and FOOD to the right.",
  "Both my neighbors are on the FOOD. Both!",
  "I taste FOOD on one side and, for a change, FOOD on the other.",
]

// Each is aimed at whoever spoke last, and mustn't sound like a clue to who lies where.
const grudges: List<Text> = [
  "Oh, hush, NAME. You lisp on purpose.",
  "I am not speaking to NAME, who knows what happened to the comb.",
  "That's rich, NAME, from a snake who proposed to a bell rope.",
  "Nobody asked you, NAME.",
  "You still owe me a mouse, NAME.",
  "Says NAME, who fainted at a picture of a mongoose.",
  "At least I never bit the postman, NAME. After he was stone, too.",
  "Do pick up your old skins, NAME.",
  "Poor NAME. It was the hat that did it.",
  "You sang all through the eclipse, NAME, so you can be quiet now.",
  "I haven't forgotten the hairpin, NAME.",
  "We all know you're not venomous, NAME.",
  "Still sulking about the braid, NAME?",
  "You had the sunny spot all Tuesday, NAME.",
  "NAME told the sculptor I was a curl.",
  "Some of us, NAME, can tie a knot and get out of it.",
  "I'll forgive NAME when I get my thimble back.",
  "You waved at Perseus, NAME. Waved.",
]

const swallowings: List<Text> = [
  "NAME takes the olive from your fingers and swallows it whole.",
  "NAME says \"For me?\" and the olive is gone.",
  "NAME looks to see that the others are watching, and eats the olive slowly.",
  "NAME tosses the olive up, catches it, and bows.",
  "The olive travels down NAME, a small contented bump.",
]

const objections: List<Text> = [
  "Olive! Ugh. Who was that?",
  "Oh, not olives.",
  "Brine. All I taste is brine.",
  "Was that an olive? At breakfast?",
  "I felt the stone go down.",
  "I wish to object to that olive.",
  "Pah! Pah! Olive!",
  "And now olive, on top of everything.",
  "Some warning would have been nice. I hate olives.",
  "That olive will be with me all day.",
]

type Phrases { of_one: List<Text>, of_two: List<Text>, of_a_double: List<Text> }

fn shuffled(edit rng: Rng, phrases: [Text]) -> List<Text> { rng.sample(phrases, phrases.size) }

fn draw(edit phrases: List<Text>) -> Text { phrases.pop() else panic("there are phrases for all") }

fn Phrases.complaint(edit self, tastes: Tastes) -> Text {
  match tastes {
    :one(food) => draw(edit @of_one).replace("FOOD", food.name)
    :both(food, other) if food == other => draw(edit @of_a_double).replace("FOOD", food.name)
    :both(food, other) => draw(edit @of_two).replace("FOOD", food.name).replace("OTHER", other.name)
  }
}

pub fn write_quarrel(edit page: Page, cast: Cast, evidence: Evidence) {
  var rng = cast.rng_for(:quarrel)
  speakers = rng.sample(everyone, everyone.size)
  manners = shuffled(edit rng, table_manners)
  jibes = shuffled(edit rng, grudges)
  var phrases = Phrases {
    of_one: shuffled(edit rng, complaints_of_one),
    of_two: shuffled(edit rng, complaints_of_two),
    of_a_double: shuffled(edit rng, complaints_of_a_double),
  }

  for turn, snake in speakers {
    manner = manners[turn].replace("FOOD", evidence.dish(snake).name)
    var speech = phrases.complaint(evidence.tastes(snake))
    if turn > 0 {
      speech = "{jibes[turn].replace("NAME", cast.name(speakers[turn - 1]))} {speech}"
    }

    page.item("{cast.name(snake)}, {manner}: \"{speech}\"")
  }
}

// `earlier` counts the olives before this one, each of which has used up to three objections.
pub fn write_olive(edit page: Page, cast: Cast, olive: Olive, earlier: Size) {
  var rng = cast.rng_for(:olives)
  page.paragraph(shuffled(edit rng, swallowings)[earlier].replace("NAME", cast.name(olive.eater)))
  words = shuffled(edit rng, objections)
  for at, snake in olive.objectors {
    page.item("{cast.name(snake)}: \"{words[3 * earlier + at]}\"")
  }

  page.paragraph(
    if olive.objectors.is_empty() {
      "You wait. Nobody objects at all."
    } else {
      "Nobody else objects."
    }
  )
}
