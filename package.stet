stet 55 sha384:26ddffcae810c9e652173bd82c143449b901fbec22662ef3d37be99e9c436ea6b13803723d2f2c6d0cbd96cded67af8a

// All that this program may access. If its code needs more, stet check says what to add.
limits src/main.stet
  may edit args
  may run nothing
  only src/progress may use files

  // The game can only get a number by drawing it, which records its user. The list on the screen and
  // the search for a remix's targets look ahead.
  only src/stream, src/number_list, src/search may use src/stream.number_at

// This test writes the file that it starts the program on.
limits test/run.stet
  only test/run may use files
