# Reviews

## 2027-01-07, at 5d60603
**No bug was found.** These were tried against the built server:
- 400,000 random commands over three connections, against a model written for this review from
  README.md's rules. They met every status, sheets up to the largest, and `keep` under a changed form.
  Every reply matched.
- The edges of forms, grids, numbers and the longest line. Tabs, CR LF, cut-off lines, requests sent a
  byte at a time or far ahead, HTTP, and lines that resemble it. The three time limits, in real time.
- Twelve operators racing to settle, divert and refeed 1,500 sheets. No decision went to another
  sheet, and the counts always added up.
- 20,000 of the largest sheets, each with 128 kept decisions (about 460 MB, and under 10 s a pass),
  one sheet refed 300,000 times, and a restart with a sheet in the path.
- Memory filled at limits from 16 to 128 MB, and then further passes with `keep`, the largest form,
  resets, and callers that list a tray at once or stop reading. No sheet or decision was lost.

### For the owner to decide
README.md or NOTES.md allows each of these, but each could hurt a user. The worst is first, and each
example starts on a fresh server.

1. **A misaligned sheet can be accepted as `clear` with wrong answers.** Should any of these be diverted?
   - Under `FORM 3:1,2,3`, a blank first row has lost its timing mark and there's a speck below the last
     row: `00000/00000/90900/00000/90090/00000/90000`. It's accepted as `B,C,-`, for `-,B,C`.
   - Under `FORM 2:1,2`, the timing marks are a line too high and the pencil is light:
     `9000/0500/0000/9000/0050`. It's accepted as `-,-`, though the same pencil in its rows gives `?,?`.
     So is a thin, black tick in a wide bubble: `900000/090000/000000/900000/000900` under
     `FORM 2:1-2,3-4`.
   - Under `FORM 2:2,4`, the sheet is printed a column too far right: `9009000/0000000/9000090`. Both
     black marks miss their bubbles, and it's accepted as `-,-`, for `A,B`.
2. **A kept decision can move to another bubble.** Under `FORM 1:1,2,3`, load and feed `99550`, and send
   `SETTLE 1 1=A` to choose its one black bubble. After `ASIDE 1`, `REFEED 1 keep` and `FORM 1:2,3`, FEED
   says `settled` with `answers=A`, and STACK accepts it. But A is now one of two equally gray bubbles,
   which nobody chose. Should a decision be dropped when its letter's columns change?
3. **One feed under another form loses kept decisions, and the reply doesn't say so.** Any caller can
   change the form while the sheet waits. Should the decisions last until a plain REFEED?
   - Under `FORM 2:1,2`, load and feed `9990/0000/9550`, and send `SETTLE 1 1=B 2=A`, `ASIDE 1` and
     `REFEED 1 keep`. Under `FORM 3:1,2`, FEED says `timing_count`. After `ASIDE 1`, `FORM 2:1,2` and
     `REFEED 1 keep`, it reads `?,?`.
   - Under `FORM 1:1,2`, load and feed `9990`, and void its row with `SETTLE 1 1=*`. After `ASIDE 1`,
     `REFEED 1 keep` and `FORM 1:1`, it's `clear` with `answers=A`, and STACK accepts it.
4. **A restart loses every sheet, and numbers start again at 1.** A caller that reconnects and retries
   `STACK 1` stacks whichever new sheet 1 is in the path, which rule 6 in NOTES.md is meant to prevent.
   Should numbers differ from one run to the next?

Also seen, and the server library's way of holding off callers: when memory is short and several list
a tray at once, one that has closed its sending side, as `nc -N` does, often gets `ERR overloaded`
without waiting for its turn.

## 2027-01-07, at 636849c
**No bug was found.** This review looked where the one above didn't, against the built server:
- 120,000 sheets printed from known answers, and then cropped, skewed, streaked, stretched, overlaid,
  mirrored or made pale. Every undamaged one read back right. See 6 and 7 for those that didn't.
- Six million feeds of sheets of mixed sizes, settled and refed with `keep`, at memory limits of 16 to
  64 MB that were filled again and again. No sheet jammed, and every reading and listing was right.
  Repeated resets and 20,000 aborted connections leaked no memory. But see 8.
- Requests sent ahead of an unknown command, an oversized line or an overloaded TRAY. Each got its own
  reply before the connection closed, and nothing after the bad line was run.
- A stream that was always in mid-line for 70 seconds, which wasn't cut off. A caller that stopped
  reading for 45 seconds lost nothing, and one that stopped for 75 was cut off.
- 4,000 listings of a full tray sent at once, which delayed another caller by 8 ms at most.
- Running out of file descriptors, SIGTERM and SIGINT during a load, a port in use, and bad addresses.

### For the owner to decide
The documents allow each of these too, and 1 to 4 above are still open. The worst is first, and each
example starts on a fresh server.

5. **STACK can accept decisions that its caller never saw.** Under `FORM 1:1,2`, load and feed `9950`.
   One caller sends `SETTLE 1 1=A`, a second sends `SETTLE 1 1=B`, and the first sends `STACK 1`. It gets
   `OK sheet=1 tray=accepted`, so it records A for a sheet that was accepted as B. No command shows an
   accepted sheet's answers. Likewise, a SETTLE or STACK that's retried after someone has refed the
   sheet and fed it again acts on the new pass. Should STACK name the reading that it accepts?
6. **A streaked or mirrored sheet can be accepted as `clear` with wrong answers.** README.md's limits
   name neither. Should they, or should such sheets be diverted?
   - Under `FORM 3:1,2`, a blank sheet has a black streak down column 1: `9900/0900/9900/0900/9900`.
     The streak passes for marks and their spills, and it's accepted as `A,A,A`.
   - Under `FORM 2:1,2`, `9900/0000/9090` is mirrored left to right, as `0099/0000/0909`. It passes for
     upside down, and is accepted as `B,A`, for `A,B`. An even track can't show which end is the top.
7. **A sheet that's filled in with pale pencil is accepted as wholly blank.** Under `FORM 2:1,2`,
   `9300/0000/9030` is `clear` with `answers=-,- erasures=1A,2B`, and no operator can settle those rows.
   Should a sheet with erasures and no mark at all be diverted?
8. **Accepting sheets doesn't always make room for sheets of another size.** With `STET_MEMORY=16M` and
   `FORM 1:1`, load `99` padded with zeros to 64 by 256 until `ERR full` (312 sheets). Set every fifth
   aside, and accept the rest. Do the same at 32 by 256 (about 74). A sheet of 16 by 256 now gets
   `ERR full`, with only 78 sheets aside and none in the hopper. A fresh server that holds those 78 has
   room for 239 more of the largest. Nothing is lost, and the room comes back once the aside sheets
   are refed and accepted. Is that acceptable where memory is tight?

Also seen, and the server library's way of holding off callers: when memory is full and many callers
send large requests ahead, most get `ERR overloaded` at a TRAY, even of an empty tray.
