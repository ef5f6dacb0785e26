stet 55 sha384:26ddffcae810c9e652173bd82c143449b901fbec22662ef3d37be99e9c436ea6b13803723d2f2c6d0cbd96cded67af8a

// The connector map, and what a run may do and what its verdict is. It has no input or output.
folder src/rules restricted

// The journal's files.
folder src/storage trusted

// What staff and testers type and read.
folder src/command trusted

limits src/main.stet
  may read args
  may edit $--journal, $HARNESS_JOURNAL, journal
  only src/storage/ may use files except files.read
  nobody may use error.any_text
