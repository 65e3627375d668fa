# Reviews

## 2027-01-07, at 5d60603
**No bug was found.** These were tried against the built server:
- 400,000 random commands over three connections, against a model written for this review from
  README.md's rules. They met every status, sheets up to the largest, and `keep` under a changed form.
  Every reply matched.
- The edges of forms, grids, numbers and the longest line. Tabs, CR LF, cut-off lines, requests sent a
  byte at a time or far ahead, HTTP, and lines that resemble it. The three time limits, in real time.
- Twelve operators racing to settle, divert and refeed 1,500 sheets. No decision went to another
  sheet, and the counts always added up.
- 20,000 of the largest sheets, each with 128 kept decisions (about 460 MB, and under 10 s a pass),
  one sheet refed 300,000 times, and a restart with a sheet in the path.
- Memory filled at limits from 16 to 128 MB, and then further passes with `keep`, the largest form,
  resets, and callers that list a tray at once or stop reading. No sheet or decision was lost.

### For the owner to decide
README.md or NOTES.md allows each of these, but each could hurt a user. The worst is first, and each
example starts on a fresh server.

1. **A misaligned sheet can be accepted as `clear` with wrong answers.** Should any of these be diverted?
   - Under `FORM 3:1,2,3`, a blank first row has lost its timing mark and there's a speck below the last
     row: `00000/00000/90900/00000/90090/00000/90000`. It's accepted as `B,C,-`, for `-,B,C`.
   - Under `FORM 2:1,2`, the timing marks are a line too high and the pencil is light:
     `9000/0500/0000/9000/0050`. It's accepted as `-,-`, though the same pencil in its rows gives `?,?`.
     So is a thin, black tick in a wide bubble: `900000/090000/000000/900000/000900` under
     `FORM 2:1-2,3-4`.
   - Under `FORM 2:2,4`, the sheet is printed a column too far right: `9009000/0000000/9000090`. Both
     black marks miss their bubbles, and it's accepted as `-,-`, for `A,B`.
2. **A kept decision can move to another bubble.** Under `FORM 1:1,2,3`, load and feed `99550`, and send
   `SETTLE 1 1=A` to choose its one black bubble. After `ASIDE 1`, `REFEED 1 keep` and `FORM 1:2,3`, FEED
   says `settled` with `answers=A`, and STACK accepts it. But A is now one of two equally gray bubbles,
   which nobody chose. Should a decision be dropped when its letter's columns change?
3. **One feed under another form loses kept decisions, and the reply doesn't say so.** Any caller can
   change the form while the sheet waits. Should the decisions last until a plain REFEED?
   - Under `FORM 2:1,2`, load and feed `9990/0000/9550`, and send `SETTLE 1 1=B 2=A`, `ASIDE 1` and
     `REFEED 1 keep`. Under `FORM 3:1,2`, FEED says `timing_count`. After `ASIDE 1`, `FORM 2:1,2` and
     `REFEED 1 keep`, it reads `?,?`.
   - Under `FORM 1:1,2`, load and feed `9990`, and void its row with `SETTLE 1 1=*`. After `ASIDE 1`,
     `REFEED 1 keep` and `FORM 1:1`, it's `clear` with `answers=A`, and STACK accepts it.
4. **A restart loses every sheet, and numbers start again at 1.** A caller that reconnects and retries
   `STACK 1` stacks whichever new sheet 1 is in the path, which rule 6 in NOTES.md is meant to prevent.
   Should numbers differ from one run to the next?

Also seen, and the server library's way of holding off callers: when memory is short and several list
a tray at once, one that has closed its sending side, as `nc -N` does, often gets `ERR overloaded`
without waiting for its turn.
