stet 55 sha384:26ddffcae810c9e652173bd82c143449b901fbec22662ef3d37be99e9c436ea6b13803723d2f2c6d0cbd96cded67af8a

// All that this program may access. If its code needs more, stet check says what to add.
limits src/main.stet
  may listen on $--listen
  may read $BACKUP_SENT
  may edit $--data, data
  nobody may use src/state.State.new
  nobody may use saved_state.Tx.skip_proof
  // These are the only ways to read a saved ballot. src/secrecy.stet covers the booth's replies.
  only src/booth may use src/state.State.ballot_of
  only src/counter may use src/state.State.papers
  // No write can go around the claims on talk.handle_connection and Booth.run.
  only src/talk, src/secrecy may use src/organizer.stet, src/booth.stet
  only src/booth, src/secrecy may use src/state.State.confirm
  only src/organizer may use src/state.State.set_budget, src/state.State.propose, src/state.State.withdraw
  only src/organizer may use src/state.State.set_top_ups
  only src/organizer may use src/state.State.enroll, src/state.State.reissue
  only src/organizer may use src/state.State.open, src/state.State.close
  only src/secrecy may use src/organizer.carry_out, src/booth.Booth.cast, src/booth.Booth.answer
  nobody may use src/secrecy.stet
