stet 56 sha384:658c0ceddce032c2ec93ad0d6c2df790ca35b82e3f3ce2910de0543e517042ed50e513aa28f6096ac7d51be6bb79e9c1

// All that this program may access. If its code needs more, stet check says what to add.
limits src/main.stet
  may listen on ($HOST or 127.0.0.1):($PORT or 8080)
  may connect to $SMTP
  may read $BACKUP_SENT
  // `including` lets an operator link a subfolder to another disk, which they name in MORE_DATA.
  may edit ($DATA or data) including $MORE_DATA

  // So that no answer can be logged or printed. The mail's modules report a missing setting, and
  // main prints the port.
  only src/account_mail may use Log except LogLine
  only src/account_mail, src/mail_settings may use LogLine
  only src/main may use Console, Stdout
  nobody may use saved_state.Tx.log_after_commit

  // A query or a mutation can write rows, but has to ask src/access for any that it reads.
  only src/access, src/counting, src/rules, src/state may use server/store except store.Table.insert, store.Table.put, store.Table.remove
  only src/access, src/rules, src/state may use src/state.State.standing, src/state.State.athlete_count
  only src/access, src/rules, src/state may use src/state.State.new_list, src/state.State.is_asked
  only src/access, src/rules, src/state may use src/state.State.standing_in, src/state.State.team_name
  only src/state may use src/rules.stet

  // So that the rules in src/state are proved for every change.
  nobody may use saved_state.Tx.skip_proof

// The sites that the page may load from or send to. It checks each address against this as it runs (stet doc NEEDS, Pages).
limits site
  may connect to self

  // The app never rolls for an athlete. These make up a question's id, and the made-up team's rolls.
  only site/src/question_editor may use Random
  only site/src/demo may use random.new

ui site/
shared share/  // Both the server and the page may import these files, so anyone can read them.
