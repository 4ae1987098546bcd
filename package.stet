stet 55 sha384:26ddffcae810c9e652173bd82c143449b901fbec22662ef3d37be99e9c436ea6b13803723d2f2c6d0cbd96cded67af8a

limits src/main.stet
  may connect to $--socket, $GRADEQ_SOCKET, /run/gradeq/socket
  may listen on $--socket, $GRADEQ_SOCKET, /run/gradeq/socket
  may read $--socket, $BACKUP_SENT, args, /proc
  may edit $--data
  may run /bin/sh -c -- *, tail -c *, chmod -Rf u+rwx -- *, rm -rf -- *, cp -RLT -- *
  nobody may use saved_state.Tx.skip_proof
  only src/checker, src/confine, src/program_copy may use exec.any_program
  only src/confine may use src/kernel.Kernel.hold_to_share, src/kernel.Kernel.run_build
  only src/fault_notes may use src/kernel.Kernel.write_note

foreign src/kernel trusted
