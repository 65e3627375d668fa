# Notes

## Open questions
None.

## Rules that must always hold
1. No answer is guessed. The machine reads a row with two marks, or with a mark that might be an
   erasure, as ambiguous, unless its sheet has a fault and gets no answers at all.
2. An erasure is never taken for an answer, and doesn't spoil the real mark beside it.
3. A sheet gets the same answers, status and line of stray ink whichever way up it's fed.
4. Ink outside the rows that isn't stray doesn't change a reading, unless every row would be blank.
   So a spill of one line never diverts a sheet. The two edge columns have their own rules.
5. A sheet is accepted only if its latest feed had no fault, such as a double feed, the wrong count of
   timing marks or stray ink, and every `?` from that feed has been settled. If every row was read as
   blank, it must also have no cell above 1 outside its edge columns.
6. No sheet is lost or counted twice. However often sheets are refed, each is in exactly one place,
   and those in the hopper, the path and the trays total those loaded.
7. A sheet goes to a tray only when a command names it, so nobody stacks a sheet by a command that
   was meant for another. A STACK that also names answers never moves a sheet that has others.
8. A person's answer never passes for the machine's. It stands only in a row that was read as `?`, is
   never a clean or erased bubble, and is always listed in `settled=`. Such a sheet is never `clear`.
9. A decision is carried to a feed only if the REFEED for that feed said `keep`. It then stands only
   for the very sheet and bubbles that it was made for, however many sheets are waiting, and neither
   a fault nor short memory loses it.

## Other rules
- A sheet or row number is written in digits, so `01` names the same row as `1`. A number with a
  sign, or of 2^63 or more, is `bad_arguments`.
- A sheet with clean edges has 0 timing marks.
- A sheet stays in the path when its caller disconnects. Any caller may view, settle or move it.
- Commands are in upper case. A line may end in LF or CR LF, and one that's blank or isn't UTF-8 is an
  unknown command.
- A sheet in the aside tray keeps its grid and its decisions, so only accepting a sheet, or a reset,
  frees its memory.
- Loads leave 4 MB of the usable memory for the trays and their listings. The measure isn't exact, so
  a load may be taken just after another got `ERR full`.
- When memory is short, callers take turns at TRAY. One that waits too long gets `ERR overloaded`, and
  one that stops reading a long listing is cut off within seconds.
