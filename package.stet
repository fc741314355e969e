stet 55 sha384:26ddffcae810c9e652173bd82c143449b901fbec22662ef3d37be99e9c436ea6b13803723d2f2c6d0cbd96cded67af8a

// All that this program may access. If its code needs more, stet check says what to add.
limits src/main.stet
  // Only the two operands are opened. But $2 may be a chain of links, and those can be anywhere.
  may read anything
  // Check warns that it can't trace the name that $2's links lead to. That's still the same file.
  may edit $2
  only src/target may use files except files.read
  only src/main, src/target, src/links may use files.read
  only src/links may use system.any_path, system.Path.parent
