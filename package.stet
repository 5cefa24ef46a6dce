stet 55 sha384:26ddffcae810c9e652173bd82c143449b901fbec22662ef3d37be99e9c436ea6b13803723d2f2c6d0cbd96cded67af8a

// All that this program may access. If its code needs more, stet check says what to add.
limits src/main.stet
  may listen on ($HOST or 127.0.0.1):($PORT or 8080)
  may read $BACKUP_SENT
  // `including` lets an operator link a subfolder to another disk, which they name in MORE_DATA.
  may edit ($DATA or data) including $MORE_DATA
  // No route may leave its change out of the proofs of the rules.
  nobody may use saved_state.Tx.skip_proof
  // Teams and renderings keep copies of people's names, so a name can't change or be freed.
  nobody may use members.set_name, members.change_name, members.remove_account, members.delete_account
  // The join code's text stays in the module that compares it.
  only src/joining may use settings.Secret.expose
  // No other route can look at drafts, so none can count them, search them or mention them.
  only src/state, src/routes/draft_routes may use src/drafts.stet except src/drafts.DraftIndexes.add_keys
  only src/main, src/privacy may use src/routes/draft_routes.stet
