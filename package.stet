stet 55 sha384:26ddffcae810c9e652173bd82c143449b901fbec22662ef3d37be99e9c436ea6b13803723d2f2c6d0cbd96cded67af8a

// All that this program may access.
limits src/main.stet
  may listen on ($HOST or 127.0.0.1):($PORT or 8080)
  may connect to $DATABASE_URL, $SMTP
  only src/access may use server/tables
  only src/shelving may use src/access.descriptions_to_edit
  only src/shelving may use db.unchecked  // to load and save a whole series
  only src/shelving may use src/shelf_rows.Rows.change_as
  only src/shelf_rows may use src/shelf.Shelf.new  // so that each Shelf is one that was stored
  nobody may use error.any_text  // it escapes text for a log, which garbles it in a reply
