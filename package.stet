stet 55 sha384:26ddffcae810c9e652173bd82c143449b901fbec22662ef3d37be99e9c436ea6b13803723d2f2c6d0cbd96cded67af8a

// The game reaches no file, host or program.
limits src/main.stet
  may run nothing
  // The seed is no secret from the code that prints, so that code mustn't deal a game of its own.
  only src/main may use src/game.stet
  only src/game may use src/breakfast.serve
  // Only these may make or change the player's crosses. This doesn't stop them from passing on who
  // is crossed off, so it's left to tests that the game and the ending take no notice.
  only src/main, src/hints, src/scenes may use src/crosses.stet
