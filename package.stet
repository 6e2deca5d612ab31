stet 55 sha384:26ddffcae810c9e652173bd82c143449b901fbec22662ef3d37be99e9c436ea6b13803723d2f2c6d0cbd96cded67af8a

// All that this program may access. If its code needs more, stet check says what to add.
limits src/main.stet
  // It writes only SHEET, its spares and the labels file. But a limit can't name the files beside
  // SHEET, and `.` would deny a spare to any sheet outside the working folder.
  may edit anything
  only src/sheet_file, src/spare, src/labeling, test/ may use files except files.read
  only src/sheet_file, src/spare, src/labeling, src/labels_file, src/list_file, test/ may use files.read
  // The clerk can name a list anywhere, and it's only read.
  only src/list_file may use system.any_path
