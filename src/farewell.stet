// What the table says when a snake is named, rightly or wrongly.
import ./cast { Cast, pick }
import ./evidence { Snake }
import ./game { Ending }
import ./page { Page }

const parting_words: [Str; 8] = [
  "YEARS years, come the spring. I only came in out of the rain, and then it seemed rude to mention it. Thank you for having me.",
  "Quite right. It has been YEARS years, and I have never had a warmer head. I'll see myself out.",
  "Ah. I did mean to say something, but after the first year it gets awkward, and it's been YEARS. You have all been very kind.",
  "I was on my way to Corinth, YEARS years ago, and somebody passed me a plate. It's been a lovely visit.",
  "YEARS years I've lived here, and I never once tasted what you were all so cross about. It sounded wonderful. Good morning.",
  "Yes, that's fair. I have been holding on with my tail for YEARS years, and I wouldn't have missed a day. Do keep the pillow.",
  "I hope I haven't been a trouble. It's only been YEARS years. Please thank whoever does the breakfasts.",
  "Well done. I have lived here YEARS years, and you're the first to ask. I shall miss the view, madam, and the company.",
]

const exits: [Str; 4] = [
  "It slides down Medusa's shoulder, nods to a statue, and leaves by the garden door.",
  "It unwinds itself from the tangle, folds its napkin, and leaves.",
  "It says goodbye to each of the eleven by name, and pours itself out of the window.",
  "It drops lightly to the floor, pushes in a chair, and leaves, still smiling.",
]

const afterthoughts: [Str; 4] = [
  "Medusa counts to eleven, twice. \"It could come on Sundays,\" she says.",
  "\"Thank you,\" says Medusa. After a while she adds, \"That was the one I liked.\"",
  "For a moment nobody complains about anything. Medusa leaves the twelfth dish on the step.",
  "\"Eleven,\" says Medusa, and feels the place where it was. \"It's a little drafty.\"",
]

pub fn write_farewell(edit page: Page, cast: Cast, ending: Ending) {
  stranger = ending.ring.stranger()
  if ending.named == stranger {
    write_departure(edit page, cast, stranger)
  } else {
    write_blunder(edit page, cast, ending)
  }
}

fn write_departure(edit page: Page, cast: Cast, stranger: Snake) {
  var rng = cast.rng_for(:farewell)
  page.paragraph("\"{cast.name(stranger)},\" you say, and you are right. The table goes quiet.")
  page.gap()
  words = pick(edit rng, parting_words).replace("YEARS", "{rng.between(3, 400)}")
  page.item("{cast.name(stranger)}: \"{words}\"")
  page.gap()
  page.paragraph("{pick(edit rng, exits)} {pick(edit rng, afterthoughts)}")
}

fn write_blunder(edit page: Page, cast: Cast, ending: Ending) {
  named = cast.name(ending.named)
  neighbors = [ending.ring.left(ending.named), ending.ring.right(ending.named)]
  page.paragraph(
    "\"{named},\" you say. Medusa gives {named} a small tug. \"Ow,\" say Medusa, {named}, {cast.list(neighbors)}."
  )
  page.gap()
  page.paragraph(
    "That one is attached. The stranger was {cast.name(ending.ring.stranger())}, who asks if there is any more, and stays for lunch."
  )
}
