# Notes

## Open questions
- **May a sheet with an ambiguous row be accepted?** The spec bars only double feeds and wrong
  counts of timing marks by name, but it also diverts any sheet that can't be read with confidence.
  We take the safer reading: such a sheet is diverted too.
- **When is a sheet diverted?** The spec has the machine both divert sheets and wait for a command.
  It always waits. If the command is to stack a sheet that it couldn't read, it sets the sheet aside
  and says so.
- **Does each caller get a machine?** The spec speaks of one hopper, so all callers share one
  machine. It asks for neither sign-in nor saved data, so there is none.

## Rules that must always hold
1. No answer is guessed. A row with two marks, or with a mark that might be an erasure, is reported
   as ambiguous.
2. An erasure is never taken for an answer, and doesn't spoil the real mark beside it.
3. A double feed, a sheet with the wrong count of timing marks, or any other sheet that wasn't read
   with confidence never reaches the accepted stack.
4. No sheet is lost or counted twice. Those in the hopper, the path and the trays total those loaded.
5. A sheet gives the same answers whichever way up it's fed.
6. A sheet only goes to a tray when a command names it, so nobody stacks a sheet by a command that
   was meant for another.

## Other rules
- Ink outside the bubbles and the two edge columns is ignored, even just above or below a row.
- A sheet with several faults gets the first in README.md's table of statuses.
- A sheet with clean edges has 0 timing marks.
- A lost timing mark and a stray one are caught only by uneven spacing. If no step is then twice
  another, the sheet is read by the marks that it has. That happens when the first is lost and a stray
  one follows the last, when the stray one is close to where the lost one was, and on any form of one
  or two rows.
- A sheet stays in the path when its caller disconnects, and keeps its reading if the form changes.
  Any caller may move it.
- Sheet numbers start at 1 when the server starts, and a reset doesn't reuse them.
- Commands are in upper case. A line may end in LF or CR LF, and a blank one is an unknown command.
- A connection is closed after 5 minutes of silence, or if a request takes over 30 seconds to arrive.
