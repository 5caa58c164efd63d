stet 56 sha384:658c0ceddce032c2ec93ad0d6c2df790ca35b82e3f3ce2910de0543e517042ed50e513aa28f6096ac7d51be6bb79e9c1

// The sites that the page may load from or send to. It checks each address against this as it runs (stet doc NEEDS, Pages).
limits site
  may connect to self
  // Only restoring and starting over replace the board, and only they and the sample make one.
  only site/src/views/board_file may use site/src/store.replace_board
  only site/src/views/board_file, site/src/rules/sample may use site/src/rules/board.Board.new
  // Undo puts back only a board that the store has saved over.
  only site/src/store may use site/src/undo_history.record, site/src/undo_history.count_replacement
  only site/src/store may use site/src/undo_history.clear
  only site/src/undoing may use site/src/undo_history.step_back, site/src/undo_history.step_forward

ui site/
