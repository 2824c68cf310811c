stet 55 sha384:26ddffcae810c9e652173bd82c143449b901fbec22662ef3d37be99e9c436ea6b13803723d2f2c6d0cbd96cded67af8a

// All that this program may access. If its code needs more, stet check says what to add.
limits src/main.stet
  // src/trial_login.stet calls a server of its own, on a port that the system picks.
  may listen on ($HOST or 127.0.0.1):($PORT or 8080), 127.0.0.1:0
  may connect to 127.0.0.1
  only src/trial_login, test/run may use Net.connect
  only src/warden may use src/trial_login.stet
  may read $BACKUP_SENT
  // `including` lets an operator link a subfolder to another disk, which they name in MORE_DATA.
  may edit ($DATA or data) including $MORE_DATA
  nobody may use saved_state.Tx.skip_proof
  // No route changes a role or a password, or adds a warden. Only a start does.
  only src/warden may use members.set_role, members.set_password, members.allowed_by_app
  only src/main may use src/warden.appoint
  nobody may use members.new_password, server/password_reset
  nobody may use members.add_admin_from_env, members.add_admin_from_env_with
