// Why a request was refused. The caller gets "ERR" and the case's name, and nothing has changed.
pub type Refusal =
  | unknown_command
  | bad_arguments  // The command has too many or too few, or one is malformed or repeated.
  | bad_grid
  | bad_form
  | full  // The machine has no room for more sheets.
  | no_form
  | hopper_empty
  | path_occupied  // The last sheet is still waiting for its command.
  | path_empty
  | wrong_sheet     // The sheet in the path isn't the one that the command names.
  | not_aside       // The sheet that's to be refed isn't in the aside tray.
  | unreadable      // The sheet has a fault, and so has no rows.
  | bad_row         // There's no such row, or it can't be settled.
  | bad_answer      // The row has no such bubble, or it's clean or erased.
  | answers_differ  // The sheet in the path doesn't have the answers that a STACK names.
