# Notes

## Open questions
None.

## Rules that must always hold
1. No answer is guessed. The machine reads a row with two marks, or with a mark that might be an
   erasure, as ambiguous, unless its sheet has a fault and gets no answers at all.
2. An erasure is never taken for an answer, and doesn't spoil the real mark beside it.
3. A sheet is accepted only if its latest feed had no fault, such as a double feed or the wrong count
   of timing marks, and every `?` from that feed has been settled.
4. No sheet is lost or counted twice. However often sheets are refed, each is in exactly one place,
   and those in the hopper, the path and the trays total those loaded.
5. A sheet gets the same answers, status and line of stray ink whichever way up it's fed.
6. A sheet only goes to a tray when a command names it, so nobody stacks a sheet by a command that
   was meant for another.
7. A sheet whose latest feed found stray ink never reaches the accepted stack.
8. Ink outside the rows that isn't stray doesn't change a reading, unless every row would be blank.
   So a spill of one line never diverts a sheet. The two edge columns have their own rules.
9. A person's answer never passes for the machine's. It stands only in a row that was read as `?`, is
   never a clean or erased bubble, and is always listed in `settled=`. Such a sheet is never `clear`.
10. A kept decision goes only with the sheet that it was made for, however many sheets wait in the
    hopper or the aside tray.
11. Decisions are carried to a feed only if the REFEED for that feed said `keep`.
12. A sheet is accepted as `clear` with every row blank only if it has no cell above 1 outside its edge
    columns.
13. A decision stands only for the very bubbles that it was made for, and neither a fault nor short
    memory loses it.
14. A STACK that names answers never moves a sheet that has others.

## Other rules
- Rows must be evenly spaced and of like height. If one step between timing marks is at least twice
  another, as at a wide gap between sections, or one mark is more than twice as thick as another, the
  sheet is diverted as `uneven_timing`.
- A sheet with an ambiguous row is diverted, unless every such row has been settled.
- A sheet or row number is written as for STACK. So `01` names the same row as `1`, and a number with
  a sign, or of 2^63 or more, is `bad_arguments`.
- The machine always waits for a command. If that's to stack a sheet that it couldn't read, it sets
  the sheet aside and says so.
- All callers share one machine. There's no sign-in, and nothing is saved.
- A spill counts as 0 for the bubbles of both rows beside its line, and not only for its own.
- A sheet with several faults gets the first in README.md's table of statuses. Any fault, including
  stray ink, comes before an ambiguous row.
- A sheet with clean edges has 0 timing marks.
- A sheet stays in the path when its caller disconnects, and keeps its reading if the form changes.
  Any caller may view, settle or move it.
- Sheet numbers start at 1 when the server starts, and a reset doesn't reuse them.
- Commands are in upper case. A line may end in LF or CR LF, and one that's blank or isn't UTF-8 is an
  unknown command.
- A connection is closed after 5 minutes of silence, or if a request takes over 30 seconds to arrive.
- A sheet in the aside tray keeps its grid and its decisions, so only accepting a sheet, or a reset,
  frees its memory.
- Loads leave 4 MB of the usable memory for the trays and their listings. The measure isn't exact, so
  a load may be taken just after another got `ERR full`.
- When memory is short, callers take turns at TRAY. One that waits too long gets `ERR overloaded`, and
  one that stops reading a long listing is cut off within seconds.
