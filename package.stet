stet 55 sha384:26ddffcae810c9e652173bd82c143449b901fbec22662ef3d37be99e9c436ea6b13803723d2f2c6d0cbd96cded67af8a

// All that this program may access. If its code needs more, stet check says what to add.
limits src/main.stet
  may edit $XDG_STATE_HOME/kaleidoscope, $HOME/.local/state/kaleidoscope
  only src/save_folder may use files
  may run nothing

// The script looks up its own working folder, since the game ignores a relative path.
limits test/run.stet
  may read .
  only test/run may use files
  may run $PROGRAM *
