# Notes

## Open questions about the spec
None.

## Rules that must always hold
1. A real snake never lies about a taste, and both neighbors of a real snake object to its olive.
2. Nobody ever tastes what the stranger eats.
3. Every seed has exactly one answer, and I can reach it by reasoning with my olives, without luck.
   An ordinary morning has three, and a hard one two.
4. The game never tells me that the stranger is attached, and the ending explains the answer.
5. Manner never gives the stranger away: not its name, face, color, grudges or place in the quarrel.
6. I never lose an olive or the game to a line that wasn't understood.
7. The same seed, the same kind of morning and the same commands give the same morning.
8. When Medusa has no step left, she has cleared every snake that can't be the stranger on what I've
   heard, unless I've crossed it off, and no other.
9. Whenever the game says that I had heard enough, it has shown me how, from what I really heard.
10. On a hard morning, exactly one first olive is safe. README.md says what a safe olive is.
11. The game never calls a safe olive a gamble, or a gamble safe, and it judges only by what I had
    heard when I gave it.
12. Medusa says that no olive is safe only when none is.
13. No line of crosses, however it's written, costs an olive or my guess, or changes who objects or the
    ending.
14. Wherever the game says who is left, or was left, it lists exactly those who could be the stranger at
    that point, whatever I've crossed off.
15. Every snake but the stranger gets a step in the ending.

## Other rules that a player would notice
- The answer is the stranger. Reasoning may leave some of the ring's order open, and the ending shows it.
- Everyone's dish is in plain view. Four snakes name both of their tastes and eight name one, and the
  stranger may be of either kind.
- A snake may complain of the food that it's eating, but never means its own mouthful. The rules say
  so, and a step which denies a snake the taste of its own dish says "from a neighbor".
- A real snake that says nothing about an olive didn't taste it. At breakfast, silence proves nothing.
- The stranger pretends to taste about one olive in three, and never its own. The seed decides which.
- A snake can't have a second olive, since it would tell nothing new. So it's never named as safe.
- A snake answers to its whole name or its initial, in any case. A name by itself neither feeds nor
  accuses.
- A comma may come straight after `cross`, `x` or `uncross`, as in `x,b`, but not before it.
- Hints are free, and use only what the player has heard. She suggests a safe olive whenever there is
  one, for a snake that's still in doubt where possible.
- A cross is the player's opinion, and the game never says whether it's right. A crossed-off snake can
  still be fed or named, and Medusa may list it among those who are left, or suggest its olive.
- Medusa has only told of the snakes that a step called attached. If a cross kept one out of that
  step and is rubbed out, it gets a step of its own, on all that has been heard by then. The reason
  may be one that she gave for another snake.
- How to clear a snake opens her first step, even if she has said who's left before that.
- The plainest steps come first, and then the shortest chain: who has to lie beside whom, who has no
  side left, or a ring that would close too soon. Each sentence follows from `notes` and the step's
  earlier sentences. With no chain of at most 16 links, Medusa says that she has tried every ring,
  which may happen in at most 2 games of 100 with random olives.
- A step says once what a snake ate and tastes, and names together everyone whom that rules out.
- The ending first tells all that the player's own olives proved. If they left several suspects, it goes
  back to the last point at which some olive was safe, and says what Medusa's olives would have shown.
  That route has no more olives than the jar began with, counting the player's that it keeps.
- The ending only says that Medusa has tried every ring after the player's last olive, or its route's.
  After any other olive, a snake that has no step which can be checked waits for a later one.
- An olive has no line under it if it rules out only snakes that have to wait. Once all eleven have had
  their steps, the ending tells no more olives.
- When the ending goes back, the steps under the olives that it drops no longer count. So a snake that had
  its step there may be "ruled out too" again, or back on the list, until it has had another.
- If the player gave an olive, a paragraph between the ring and the last line says that none was a
  gamble, or tells the first that was: objectors who would leave too much for the other olives, whom
  they'd leave, and every snake that was safe instead. It uses the real objectors if they were that
  bad, and otherwise says that the player got away with it.
- A seed's hard morning has the names, faces and grudges of its ordinary one. Its breakfast, stranger,
  ring and bluffs are drawn separately.
- The ending's last line says whether a right name was certain or lucky.
- Quitting, or the end of input, doesn't give the answer away.
- The exit code is 0 however the game ends, and 2 for a wrong option or input that can't be read.
