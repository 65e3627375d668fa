// Why none of a sheet's rows could be read. The caller gets the case's name as the sheet's status.
pub type Fault =
  | double_feed     // Two sheets were fed together.
  | both_edges      // Neither edge is faint, so either end could be the top.
  | smudged_timing  // A cell of the timing track is neither faint nor dark.
  | timing_count(expected: Size, found: Size)
  | uneven_timing  // The timing marks are too unlike, in their spacing or in their thickness.
  | too_narrow  // The form has bubbles on or beyond the sheet's far edge.
  | stray_ink(line: Size)  // The first line that may hold an answer but is in no row.
  | blank_with_ink  // Every row would be read as blank, though the sheet has ink.
