# Notes

## Open questions about the spec
None.

## Rules that must always hold
1. A real snake never lies about a taste, and both neighbors of a real snake object to its olive.
2. Nobody ever tastes what the stranger eats.
3. Every seed has exactly one answer, and I can reach it by reasoning with my olives, without luck.
   An ordinary morning has three olives. A hard one has two, and exactly one first olive is safe.
   README.md says what a safe olive is.
4. The game never tells me that the stranger is attached, and the ending explains the answer with a step
   for every other snake. Whenever it says that I had heard enough, it has shown me how, from what I
   really heard.
5. Manner never gives the stranger away: not its name, face, color, grudges or place in the quarrel.
6. I never lose an olive or my guess to a line that wasn't understood, or to a line of crosses, however
   it's written. Crosses change neither who objects nor the ending.
7. The same seed, the same kind of morning and the same commands give the same morning.
8. Wherever the game says who is left, or was left, it lists exactly those who could be the stranger at
   that point, whatever I've crossed off. When Medusa has no step left, she has cleared every other
   snake, unless I've crossed it off, and none of those.
9. The game never calls a safe olive a gamble, or a gamble safe, and it judges only by what I had heard
   when I gave it. Medusa says that no olive is safe only when none is.

## Other rules that a player would notice

### Breakfast and olives
- Everyone's dish is in plain view. Four snakes name both of their tastes and eight name one, and the
  stranger may be of either kind.
- A snake may complain of the food that it's eating, but never means its own mouthful. The rules say
  so, and a step which denies a snake the taste of its own dish says "from a neighbor".
- A real snake that says nothing about an olive didn't taste it. At breakfast, silence proves nothing.
- The seed decides which olives the stranger pretends to taste.
- A snake can't have a second olive, since it would tell nothing new. So it's never named as safe.
- A seed's hard morning has the names, faces and grudges of its ordinary one. Its breakfast, stranger,
  ring and bluffs are drawn separately.

### Commands and crosses
- Capitals make no difference to a name or an initial. A name by itself neither feeds nor accuses.
- A line that's no command, even a blank one, is answered with a list of all the commands.
- After `cross`, `x` or `uncross`, a comma counts as a space, even in `x,b`, and "and", "off" and "out" are
  passed over. Any other word that isn't a snake leaves the crosses as they were. Nothing is passed over
  before the verb, or in a line that gives an olive or names the stranger.
- A cross is the player's opinion, and the game never says whether it's right. A crossed-off snake can
  still be fed or named, and Medusa may suggest its olive. Crosses aren't kept when the player leaves.
- Quitting, or the end of input, doesn't give the answer away.
- The exit code is 0 however the game ends, and 2 for a wrong option or input that can't be read.

### Hints and steps
- Hints are free, and use only what the player has heard. If no olive is safe, Medusa says so.
- How to clear a snake opens Medusa's first step, even if she has said who's left before that.
- After the plainest steps comes the shortest chain: who has to lie beside whom, who has no side left, or
  a ring that would close too soon. Each sentence follows from `notes` and the step's earlier sentences.
  A chain has at most 16 links.
- A step says once what a snake ate and tastes, and names together everyone whom that rules out.
- Medusa has only told of the snakes that a step called attached. Once a cross that kept a snake out of her
  steps is rubbed out, it gets a step of its own, on all that has been heard by then. The reason may be one
  that she gave for another snake.

### The ending
- The answer is the stranger. Reasoning may leave some of the ring's order open, and the ending shows it.
- The ending only says that Medusa has tried every ring after the player's last olive, or its route's.
  After any other olive, a snake that has no step which can be checked waits for a later one. Until then,
  each "That leaves" is followed by a sentence such as "Felix is ruled out too, but that's hard to show
  yet."
- An olive with no step under it says "That clears nobody new" if it rules out nobody new, and has no line
  under it if it rules out only snakes that have to wait.
- Once all eleven have had their steps, the ending tells no more olives.
- When the ending goes back, its route goes on with the olives that Medusa would suggest, and those of the
  player's that it keeps count toward the jar. The steps under the olives that it drops no longer count.
  So a snake that had its step there may be "ruled out too" again, or back on the list, until it has had
  another.
- The paragraph on gambles comes between the ring and the last line, and only if the player gave an
  olive. If the real objectors to a gamble left the other olives enough, it says that the player got away
  with it.
