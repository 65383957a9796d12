stet 55 sha384:26ddffcae810c9e652173bd82c143449b901fbec22662ef3d37be99e9c436ea6b13803723d2f2c6d0cbd96cded67af8a

// All that this program may access.
limits src/main.stet
  may listen on ($HOST or 127.0.0.1):($PORT or 8080)
  may connect to $DATABASE_URL

  // These two files say which rows a statement can reach.
  only src/access, src/database may use server/tables
  nobody may use db.unchecked

  // Handlers read a request through their inputs' types.
  only src/requests may use http.Request.any_sent

  // The library's callers are checked once, before the body is read, so a token could have been
  // ended by the time that the handler runs. Use the roles in src/access.stet.
  nobody may use http.SignedIn.admit, http.Staff.admit, verbs.HasRole.admit
