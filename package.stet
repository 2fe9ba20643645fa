stet 55 sha384:26ddffcae810c9e652173bd82c143449b901fbec22662ef3d37be99e9c436ea6b13803723d2f2c6d0cbd96cded67af8a

// All that this program may access. If its code needs more, stet check says what to add.
limits src/main.stet
  may run nothing
  // --save may name a file anywhere, and no list can name the lock that's beside it.
  may edit anything
  only src/save_file may use files, system.any_path, system.Path.parent

// The test script starts the built game, and renames a folder under it.
limits test/run.stet
  may run $PROGRAM *
  may edit a, b
  only test/run may use files
