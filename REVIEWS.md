# Reviews

## 2027-01-07, at 44d50e3 (a third look at the same code)

**No bug found.**

### What I tried
- The earlier reviews drew olives at random, so I played every order of olives, from none to a whole
  jar, on ordinary seeds 70,000 to 70,007 and hard seeds 70,000 to 70,079. That's 23,320 games. A new
  model, which reads only what's printed, agreed with who was left, each suggested olive, the first
  gamble and how far back the route goes. Neither the ring nor an olive's objectors changed with the
  order. Medusa was without a chain in 86 games, and the slowest whole game took 0.3 s.
- I sorted the sentences of those hints and explanations by shape, leaving out names and foods, and
  read all 124 shapes. None was garbled or had an empty list, and no line was over 78 columns.
- The tickets promise that old mornings stay as they were, so I built three earlier commits. In 2,000
  games with no crosses, half of them hard, the output was that of 481881b, apart from the new line in
  the list of commands. 1,000 ordinary seeds have the heads, quarrel, objections, stranger, ring and
  last line that they had at 9855584 and 2650267. In cases 1 to 6 of both closed tickets that have
  cases, the last hint and the ending's verdicts are still as asked.
- Hard seeds 85,000 to 99,999 each left six suspects and had a first olive to suggest, and no breakfast
  came twice. That olive went to a snake that's no suspect 11 times in 100, much as README.md says.
  The slowest took 0.6 s, with seven hints.
- On a terminal: the resize signal, stopping and resuming, arrow keys, backspace, Ctrl-D in the middle
  of a line, several lines pasted at once, non-blocking input, a hangup, an interrupt, and six settings
  of `TERM`. None cost an olive or the guess by mistake.
- Forty games started at once with no seed got forty seeds, and each seed brought its opening back.

### For the owner to decide
Nothing new. The two points of 2027-01-06, below, are still open.

## 2027-01-07, at ddfa841 (a second look at the same code)

**No bug found.**

### What I tried
- 12,000 games of the built program: seeds 40,000 to 45,999, ordinary and hard. The olives went at
  random, to suspects, or where they'd tell least, mixed with hints and with right and wrong crosses.
- The last review left out the reasons inside a step, so a new model checked each sentence of every
  hint and ending against the printed quarrel and objections. All 154,000 steps held, with 5,700
  chains among them. It did object when I changed a food in a step, or dropped a chain's first link.
- The model also agreed with who was left, each suggested olive, the route, the first gamble, the
  drawn ring and the last line. I gave each "Had you given" olive in a fresh game, and the same snakes
  objected.
- The stranger showed no favor for an initial, a place in the quarrel or naming both tastes, and a
  seed's ordinary stranger told nothing of its hard one. It bluffed at 33 olives in 100. The slowest
  opening took 0.8 s, and the slowest reply 0.14 s.
- By hand: the ticket's commands and hints, plain English that resembles a command ("name a snake",
  "name not a", "cross off Hilda"), look-alike letters, seeds at and past both ends, 2,000 hints in a
  row, closed input, a full disk for output, and `--color` against plain output.

### For the owner to decide
Nothing new. Both points of the last review still stand, and the first is commoner than its figure
suggests. In 120 of the 12,000 endings, a "That leaves" between two olives kept a snake that could
already be ruled out, and in 16 the paragraph on the gamble then gave a shorter list for the same olive.
Play `--hard --seed 40542`, with `o l`, `o h` and `name c`. After Lois's olive it says "That leaves
Doris, Felix, Julian and Kenneth", and later that this olive "left Doris, Julian and Kenneth".

## 2027-01-06, at 362df69 (after "Let me cross snakes off")

**No bug found.**

### What I tried
- 5,000 games of the built program, half of them hard: seeds 20,000 to 21,999, and 500 from the whole
  range, with 0, -1 and both ends. Each mixed olives, refused olives, right and wrong crosses,
  uncrosses, notes and hints at random, and then named a snake.
- A separate model read only the printed quarrel and objections. It agreed with whom each hint
  cleared or left, each suggested olive, the drawn ring, the ending's route and how far back it goes,
  the first gamble and the last line. Every ending was word for word that of the same game with no
  crosses or hints. The model didn't check the reasons inside a step. For those I read a few endings,
  the code that words them, and src/skeptic.tests.
- In those games, no breakfast came twice, and the stranger showed no clear favor for an initial or a
  place in the quarrel. The slowest opening took 0.6 s, and the slowest reply 0.1 s.
- By hand: all twelve crossed off, the stranger crossed off and then fed, and crosses rubbed out one at
  a time after that.
- Odd lines: commas, tabs, CR LF, NUL, bad UTF-8, two snakes for one olive or name, "give up", no last
  newline, a line of 200 MB, and the game piped into itself. None cost an olive or the guess.
- Bad and repeated options, input that can't be read, Ctrl-D on a terminal, `NO_COLOR` and `--color`.

### For the owner to decide
Both look deliberate, and neither can cost a player the game.

1. **An ending can give two lists of who was left after one olive.** Play `--hard --seed 21399`, with
   `o j`, `o c` and `name a`. After Jasper's olive, the ending gives no step, and says "That leaves
   Audrey, Doris, Enid, Hubert, Ivor and Keith." It clears Doris under Clive's olive. Further down, it
   says that Jasper's olive "left Audrey, Enid, Hubert, Ivor and Keith", which is the exact list.
   NOTES.md allows this, since "tried every ring" waits for the last olive, but a player may read it as
   a contradiction. An olive had no line under it in 3 of the 5,000 endings.
2. **The reply to an unknown line leaves out the new commands.** It's still "You can say: olive NAME,
   name NAME, notes, look, hint, help or quit." So a player who mistypes `cross` is given a list
   without it. The ticket asks only for the lists in the opening and in `help`.
