stet 55 sha384:26ddffcae810c9e652173bd82c143449b901fbec22662ef3d37be99e9c436ea6b13803723d2f2c6d0cbd96cded67af8a

// All that this program may access. If its code needs more, stet check says what to add.
limits src/main.stet
  // The draft can be in any folder, and files are written beside it, which no narrower line allows.
  may edit anything
  only src/files may use files
  // A document may list any file as a source, and links are followed to tell which file that is.
  only src/files may use system.any_path, file_details.resolve_link
