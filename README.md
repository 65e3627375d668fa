# Answer sheet scanner
This is a simulated mark-reading scanner, which an examination board can use to test its intake
software over TCP. Callers say where the bubbles lie, and load the hopper with made-up sheets. The
machine feeds one sheet at a time, returns its reading, and waits to be told to stack the sheet or set
it aside. It diverts any sheet that it can't read with confidence.

## Reading your first sheets
Build the server and start it:

    stet build
    tmp/main --listen 127.0.0.1:7000

All callers share one machine, which is kept in memory. There's no sign-in, so listen only where you
trust everyone who can connect.

Connect with any TCP client, such as `nc 127.0.0.1 7000`, and type what follows each `>` below. This
sets a form of two rows with bubbles in columns 1, 2 and 3, and then loads, feeds and stacks two sheets.

    > FORM 2:1,2,3
    OK
    > LOAD 99200/00000/90090
    OK sheet=1
    > LOAD 09009/00000/00799
    OK sheet=2
    > FEED
    OK sheet=1 status=clear orientation=upright answers=A,C erasures=1B
    > STACK 1
    OK sheet=1 tray=accepted
    > FEED
    OK sheet=2 status=ambiguous orientation=upside_down answers=?,C erasures=none
    > STACK 2
    DIVERTED sheet=2 tray=aside
    > COUNT
    OK loaded=2 hopper=0 path=0 accepted=1 aside=1

Sheet 1 is accepted with the answers A and C. Sheet 2 has two marks in its first row, so the machine
doesn't guess, and sets it aside. [A second pass](#a-second-pass) shows how an operator can settle it.

## Sheets and forms
A **sheet** is a grid of digits, from 0 for clean paper to 9 for black, with `/` between its lines.
Columns count from 0, and rows from 1. This is sheet 1 above:

    9 9 2 0 0   a timing mark; A is marked, and B was erased
    0 0 0 0 0
    9 0 0 9 0   a timing mark; C is marked

Column 0 is the **timing track**. Each run of cells of 6 or more in it is a timing mark, and the
lines that the mark covers are one row. The last column is left clean. If the marks are there and
column 0 is clean, the sheet is upside down, and is given half a turn before it's read.

A **form** is a list of blocks, each written `ROWS:BUBBLES`. `FORM 20:2,4,6,8 5:2-3,5-6` has 20 rows
with bubbles A to D in columns 2, 4, 6 and 8, and then 5 rows with two bubbles that are two columns
wide. So it expects 25 timing marks. A row's bubbles go from left to right, and don't overlap.

| A bubble whose | Is |
|-|-|
| darkest cell is 0 or 1 | clean |
| darkest cell is 2 or 3 | an erasure |
| cells average 6 or more | a mark |
| cells are anything else | doubtful |

A row with one mark and no doubtful bubble has that mark's letter as its answer. One with neither is
blank, `-`. Any other row is ambiguous, `?`. Erasures are listed by row and letter, as in `1B,7A`.

## Commands
A request is one line, and so is its reply. Sheets are numbered from 1 when the server starts, and a
reset doesn't reuse their numbers.

| Request | Reply | What it does |
|-|-|-|
| `FORM block…` | `OK` | Sets the form for the sheets that are fed from now on |
| `LOAD grid` | `OK sheet=N` | Puts a sheet at the back of the hopper |
| `LOAD grid grid` | `OK sheet=N with=M` | Loads two sheets stuck together, which will double feed |
| `FEED` | `OK sheet=N status=…` | Moves the front sheet into the path, and reads it |
| `PATH` | `OK sheet=N status=…` | Repeats the reading of the sheet in the path |
| `STACK N` | `OK sheet=N tray=accepted` | Stacks the sheet in the path, if it's `clear` or `settled` |
| | `DIVERTED sheet=N tray=aside` | Otherwise sets it aside |
| `STACK N answers=LIST` | as for `STACK N` | Does the same, but only if the sheet has just these answers |
| `ASIDE N` | `OK sheet=N tray=aside` | Sets aside the sheet in the path |
| `TRAY accepted`, `TRAY aside` | `OK N=status …` | Lists a tray, in the order that its sheets last arrived |
| `COUNT` | `OK loaded=… hopper=… path=… accepted=… aside=…` | Counts the sheets |
| `RESET` | `OK` | Takes away the form and every sheet |
| `REFEED N` | `OK sheet=N` | Moves a sheet from the aside tray to the back of the hopper |
| `REFEED N keep` | `OK sheet=N` | Does the same, and the sheet keeps its operator's decisions |
| `VIEW N ROW` | `OK sheet=N row=ROW A=… B=…` | Shows a row of the sheet in the path |
| `SETTLE N ROW=ANSWER…` | `OK sheet=N status=…` | Records decisions for the sheet in the path |

A sheet that was read has one of the first three statuses below. The others are **faults**. A sheet
with a fault gets no answers, and one with several gets the first in the table.

| Status | Followed by | Meaning |
|-|-|-|
| `clear` | `orientation=… answers=… erasures=…` | Every row has an answer or is blank |
| `ambiguous` | the same | At least one row is `?` |
| `settled` | the same | Every row that was `?` has been settled |
| `double_feed` | `with=M` | Two sheets are in the path. STACK N or ASIDE N moves both |
| `both_edges` | | Both edges have a cell of 4 or more, so either end could be the top |
| `smudged_timing` | | The timing track has a cell of 4 or 5 |
| `timing_count` | `expected=… found=…` | The count of timing marks isn't the form's |
| `uneven_timing` | | One step between the marks' centers is at least twice another, or one mark is more than twice as thick as another |
| `too_narrow` | | The form has a bubble on or beyond the sheet's last column |
| `stray_ink` | `line=L` | Line L is the first with stray ink, counting from 0 at the top of the upright sheet |
| `blank_with_ink` | | Every row would be blank, but a cell outside the edge columns is 2 or more |

A refused request changes nothing, and gets `ERR` and one word: `bad_arguments`, `bad_grid`,
`bad_form`, `no_form`, `hopper_empty`, `path_occupied`, `path_empty`, `wrong_sheet` (N isn't the
sheet in the path), `not_aside`, `unreadable`, `bad_row`, `bad_answer`, `answers_differ` or `full`.
After `unknown_command`, `line_too_long` or `overloaded`, the server closes the connection.

## A second pass
A sheet in the aside tray can be fed again, and an operator can look at its ambiguous rows and settle
them. This carries on from the first example:

    > REFEED 2
    OK sheet=2
    > FEED
    OK sheet=2 status=ambiguous orientation=upside_down answers=?,C erasures=none
    > VIEW 2 1
    OK sheet=2 row=1 A=9 B=7 C=0
    > SETTLE 2 1=A
    OK sheet=2 status=settled orientation=upside_down answers=A,C erasures=none settled=1
    > STACK 2
    OK sheet=2 tray=accepted

**REFEED** leaves a sheet its number, its grid and which way up it lies. It isn't a new load, so it's
never refused as `full`. The sheet's next FEED reads it afresh against the form then in force. A pair
comes apart in the aside tray, where its top sheet is listed first. Either sheet can be refed, and is
then fed alone.

**VIEW** gives the cells that each bubble was judged from, upright, with `/` between lines, as in
`A=98/79 B=00/45`. Like SETTLE, it goes by the form that the sheet was read with.

**SETTLE** takes one or more decisions, in any order, for rows that the machine read as `?`. An ANSWER
is the letter of a bubble that's a mark or is doubtful, `-` for no answer, or `*` for a void row. A
later SETTLE may add decisions or replace them, and none moves the sheet. Decisions stand in
`answers=`, and the reading then ends with their rows in rising order, as in `settled=1,3`, even
while it's still `ambiguous`. PATH gives the same reading.

A plain REFEED discards the sheet's decisions for good. With **`keep`**, the sheet keeps those that it
had when it was last set aside, by ASIDE or by a STACK that diverted it. They're in the reply to its
next FEED, and are then like any others, so another `keep` carries them on. A feed that ends in a fault
shows no decisions, and loses none: the sheet is set aside with those that it came with.

A kept decision, including `-` or `*`, stands only if its row has just the same bubbles, in the same
columns, as when it was made. It doesn't matter how the form was written, what its other rows are, or
which forms were in force meanwhile. If the sheet is read with other bubbles in that row, the decision
is gone for good.

## Fine points
### Sharing a machine
If callers share a machine, use `STACK N answers=LIST`. Another caller may settle the sheet or feed it
again after you've seen it, and a plain STACK would accept it with answers that you never saw. LIST has
to be exactly what PATH would show after `answers=` at that moment. Otherwise, or if the sheet has a
fault, the reply is `ERR answers_differ`, and the sheet stays in the path.

### Ink outside the rows
**Stray ink** may be an answer that a damaged timing track has missed, so it diverts the sheet. After
any half turn, each line that's in no row is checked:
1. Pencil may spill by one line. If a bubble is a mark or is doubtful, the cells in its columns on the
   lines just above and just below its row count as 0 here, for the bubbles of any row. There's no
   spill from an erasure or a clean bubble, and a spill never counts toward a bubble's own darkness.
2. Take each bubble of the nearest row above the line, and of the nearest row below it. If the line's
   cells in that bubble's columns average 6 or more, the line has stray ink.

Fainter ink, and ink in other columns, isn't stray. It matters only if every row would be blank, when
the sheet is **blank with ink**. Such a sheet may have been filled in with pale pencil, or printed to
one side.

### Which refusal comes first
STACK, REFEED, VIEW and SETTLE give the first of these that applies, and a refused SETTLE records none
of its decisions:
1. `bad_arguments`: an argument is missing, extra or malformed, or a SETTLE names a row twice. An
   ANSWER is one capital letter, `-` or `*`. A LIST is one or more items with commas between, each an
   ANSWER or `?`. The words `answers=` and `keep` are in lower case.
2. `path_empty` or `wrong_sheet`. REFEED gets `not_aside` instead, if the sheet isn't in the aside tray.
3. `answers_differ` for STACK. VIEW and SETTLE get `unreadable` if the sheet has a fault.
4. For the leftmost decision that's wrong, or VIEW's row: `bad_row` if there's no such row or it can't
   be settled, and else `bad_answer`.

### Connections
A caller may send requests ahead of their replies, but has to keep reading as it sends, since the
server stops reading while its replies are backed up. A line that's never finished isn't run, and gets
no reply. A connection that begins as HTTP, TLS or STUN does, such as with `GET / HTTP/1.1`, is closed
with no reply, so that a web page can't send commands.

## Limits
**These sheets can be accepted with wrong answers.**
- A damaged timing track can pass if the lines that it misses have no stray ink. If a blank first row
  loses its mark, and there's a speck one step below the last row, every answer is read a row too early.
- One readable mark lets the rest of a pale or shifted sheet pass.
- A streak down a bubble's column can pass for marks. Under `FORM 3:1,2`, the streaked blank sheet
  `9900/0900/9900/0900/9900` is read as `A,A,A`.
- A mirrored sheet can pass for an upside-down one. Under `FORM 2:1,2`, `9900/0000/9090` is read as
  `A,B`, but its mirror image `0099/0000/0909` is read as `B,A`.

**These good sheets are diverted.**
- A dark heading across the bubbles' columns is stray ink, so print it in faint ink or elsewhere.
- An unused sheet with a printed heading is blank with ink, even if the heading is faint.
- A wide gap between sections can be `uneven_timing`, so space all of the rows evenly.

**Sizes and times are limited.**
- A sheet is 3 to 64 cells wide and 1 to 256 high.
- A form has up to 128 rows of up to 26 bubbles, in columns 1 to 62.
- LOAD gets `ERR full` once 20,000 sheets have been loaded since the last reset.
- A line of over 64 KiB gets `ERR line_too_long`.
- A connection is closed after 5 minutes of silence, if a request takes over 30 seconds to arrive, or
  if its replies are backed up for 60 seconds.

**Everything is held in memory.**
- A restart loses the form and every sheet. Numbers start again at 1, so a command that's retried after
  it can move a different sheet.
- 20,000 of the largest sheets take about 390 MB, whether they're in the hopper or the aside tray. That
  includes room for all of their decisions, which is reserved as each is loaded, however many forms are
  used. LOAD gets `ERR full` when memory is short.
- When memory is tight, accepting sheets may not make room for sheets of another size until those in
  the aside tray are accepted too.

## What's proved
The compiler proves these promises for every sheet, form and order of commands, within one run of the
server. They take the timing marks as they're found and the columns as the form gives them, so they
don't rule out the wrong answers under [Limits](#limits).

1. **No answer is guessed.** A row has an answer exactly when one bubble is a mark and no other has a
   cell above 3, and is blank exactly when none has such a cell. Every other row is ambiguous. So an
   erasure is never the answer, and never spoils one.
2. **A doubtful sheet is never accepted.** A plain STACK accepts the sheet in the path exactly when its
   latest feed had no fault, and every ambiguous row has been settled. So no sheet is accepted from a
   double feed, or from a feed that found stray ink or the wrong count of timing marks.
3. **No sheet is lost or counted twice.** Every sheet loaded since the last reset is in exactly one of
   the hopper, the path and the trays, and the machine's counts add up.
4. **Only the sheet that's named is moved.** A sheet goes to a tray only when a STACK or ASIDE line
   names it, or names the top sheet of its pair. A STACK that names answers moves it only if it has
   just those.
5. **A person never overrules the machine.** A decision stands only in a row that was read as
   ambiguous, and never for a clean or erased bubble. A sheet that has one is never `clear`.
6. **A kept decision isn't lost or misplaced.** A sheet is set aside with its decisions, even after a
   fault, and `REFEED N keep` carries them with that sheet alone. When it's next read, each stands exactly
   if its row has the same bubbles, in the same columns.

These smaller facts are proved too:
- A grid is taken exactly when it's a rectangle of digits within the limits, and a form only if it
  keeps them.
- A sheet gets the first fault that it has, and gives the same rows or fault whichever way up it's fed.
- Each bubble is judged from the cells where its columns cross its row's timing mark, and VIEW gets
  those very cells. A row lists all of its erasures, and nothing else.
- A SETTLE is taken exactly when the sheet was read and all of its decisions are allowed.
- Sheets are fed unaltered, in the order that they were loaded or refed, and are read against the
  latest form. A tray lists each of its sheets once, in the order that they last arrived.
- A request comes from all the words of its line, and acts on the machine in one step at most. One that
  the machine refuses changes nothing.

## What's only tested
- The wording of replies is only tested, including their letters, their row numbers, the rows in
  `settled=` and which `ERR` word a refusal gets. So is that `answers=` spells out the list that STACK
  compares.
- It's only tested that a valid line is taken and answered, that a form has the rows and columns that
  were written, and that a LOAD adds its sheets just once.
- The proofs rely on the library to run each step alone and keep its result. Callers that act at once
  are tested, and so are the longest line, the closing of HTTP, TLS and STUN connections, and the time
  limits, apart from the 60 seconds.
- It's proved that a sheet has a place for each row's decision from the time that it's loaded. That it
  can still be stacked, set aside, refed and listed when memory is short is only tested.
- The proofs don't rule out a panic. Indexes and sums that the compiler can't prove safe are checked at
  run time, and a panic in a request ends only that connection.

`stet prove` checks the proofs, and `stet test --scripts` runs all of the tests.

## The code
| Job | Modules in src/ |
|-|-|
| The inputs | `grid`, `form` |
| The words that the rest share | `answer`, `fault`, `refusal`, `sheet_id` |
| Reading a sheet | `reader`, with `timing`, `bubbles` and `stray` |
| One feed, and an operator's work on it | `scan`, with its part `settle` |
| Decisions between feeds | `kept`, with `outline` |
| Moving sheets | `machine`, with `hopper` and `trays` |
| Speaking to callers | `main`, `talk`, `protocol`, `reply` |

A module's own tests are beside it. src/tests has a file for each subject of the commands, such as
settling or kept decisions, with fixed cases, races, and generated cases that are compared with plain
models. The scripts in test/ run the built server at its largest sizes, and with too little memory.
