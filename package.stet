stet 55 sha384:26ddffcae810c9e652173bd82c143449b901fbec22662ef3d37be99e9c436ea6b13803723d2f2c6d0cbd96cded67af8a

// The stack file can name any folder, even while the program runs. With no `may edit` line, the
// program can't change a file.
limits src/main.stet
  may read anything
  only src/stack_file, src/watches may use system.any_path
