stet 55 sha384:26ddffcae810c9e652173bd82c143449b901fbec22662ef3d37be99e9c436ea6b13803723d2f2c6d0cbd96cded67af8a

// The game reaches no file, host or program.
limits src/main.stet
  may run nothing
  // The seed is no secret from the code that prints, so that code mustn't deal a game of its own.
  only src/main may use src/game.stet
  only src/game may use src/breakfast.serve
  // A cross may be wrong, so it mustn't reach the game, the reasoning or the ending.
  only src/main, src/hints, src/scenes may use src/crosses.stet
