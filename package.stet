stet 55 sha384:26ddffcae810c9e652173bd82c143449b901fbec22662ef3d37be99e9c436ea6b13803723d2f2c6d0cbd96cded67af8a

// All that this program may access. If its code needs more, stet check says what to add.
limits src/main.stet
  may edit args
  may read /dev/stdout, /dev/stderr, /dev/null
  only src/main may use ports

  // The readers and the search meet only in main. Neither can call the other.
  only src/main, src/polyglot, src/drawing may use src/maze.stet, src/route.stet
  only src/main, src/polyglot may use src/jingle.stet, src/polyglot.stet
  only src/main, src/search/ may use src/search/
