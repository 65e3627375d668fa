# Answer sheet scanner
A simulated mark-reading scanner, for testing an exam board's intake software over TCP. Callers say
where the bubbles lie, and load the hopper with made-up sheets. The machine feeds one at a time,
lines up its rows from the timing marks, returns the reading, and waits to be told to stack the
sheet or set it aside. Any sheet that it can't read with confidence is diverted. A diverted sheet can
be fed again, and an operator can settle its doubtful rows.

    stet build
    tmp/main --listen 127.0.0.1:7000

All callers share one machine, which is kept in memory. There's no sign-in, so listen only where you
trust everyone who can connect.

## An example
Connect with any TCP client, such as `nc 127.0.0.1 7000`. The lines marked `>` are what you type.

    > FORM 2:1,2,3
    OK
    > LOAD 99200/00000/90090
    OK sheet=1
    > LOAD 09009/00000/00799
    OK sheet=2
    > FEED
    OK sheet=1 status=clear orientation=upright answers=A,C erasures=1B
    > STACK 1
    OK sheet=1 tray=accepted
    > FEED
    OK sheet=2 status=ambiguous orientation=upside_down answers=?,C erasures=none
    > STACK 2
    DIVERTED sheet=2 tray=aside
    > COUNT
    OK loaded=2 hopper=0 path=0 accepted=1 aside=1
    > REFEED 2
    OK sheet=2
    > FEED
    OK sheet=2 status=ambiguous orientation=upside_down answers=?,C erasures=none
    > VIEW 2 1
    OK sheet=2 row=1 A=9 B=7 C=0
    > SETTLE 2 1=A
    OK sheet=2 status=settled orientation=upside_down answers=A,C erasures=none settled=1
    > STACK 2
    OK sheet=2 tray=accepted

## Sheets and forms
A **sheet** is a grid of digits, from 0 for clean paper to 9 for black, with `/` between its lines.
It's 3 to 64 cells wide and 1 to 256 high. Columns count from 0. This is sheet 1 above:

    9 9 2 0 0   a timing mark; A is marked, and B was erased
    0 0 0 0 0
    9 0 0 9 0   a timing mark; C is marked

Column 0 is the **timing track**. Each run of cells of 6 or more in it is a timing mark, and the
lines that the mark covers are one row. The last column is left clean. If the marks are there and
column 0 is clean, the sheet is upside down, and is given half a turn before it's read.

A **form** is a list of blocks, each written `ROWS:BUBBLES`. `FORM 20:2,4,6,8 5:2-3,5-6` has 20 rows
with bubbles A to D in columns 2, 4, 6 and 8, and then 5 rows with two bubbles that are two columns
wide. So it expects 25 timing marks. A form has up to 128 rows of up to 26 bubbles, which go from
left to right in columns 1 to 62, and don't overlap.

| A bubble whose | Is |
|-|-|
| darkest cell is 0 or 1 | clean |
| darkest cell is 2 or 3 | an erasure |
| cells average 6 or more | a mark |
| cells are anything else | doubtful |

A row with one mark and no doubtful bubble has that mark's letter as its answer. One with neither is
blank, `-`. Any other row is ambiguous, `?`. Erasures are listed by row and letter, as in `1B,7A`.

**Stray ink** may be an answer that a damaged timing track has missed, so it diverts the sheet. After
any half turn, each line that's in no row is checked:
1. Pencil may spill by one line. If a bubble is a mark or is doubtful, the cells in its columns on the
   lines just above and just below its row count as 0 here. There's no spill from an erasure or a
   clean bubble, and a spill never counts toward a bubble's own darkness.
2. Take each bubble of the nearest row above the line, and of the nearest row below it. If the line's
   cells in that bubble's columns average 6 or more, the line has stray ink.

Fainter ink, and ink in other columns, isn't stray. The rule has two limits:
- A dark heading across the bubbles' columns diverts a sheet, so print it in faint ink or elsewhere.
- A damaged track can still pass if the lines that it misses have no stray ink, and the answers may
  then be wrong. If a blank first row loses its mark, and there's a speck one step below the last
  row, every answer is read one row too early.

A sheet is **blank with ink**, and is diverted, if every row would be read as blank and any cell
outside its two edge columns is 2 or more. It may have been filled in with pale pencil, or printed to
one side. This is the only way that ink outside the rows can change a reading without being stray.
This rule has two limits as well:
- An unused sheet with a printed heading is diverted too, even if the heading is faint.
- One readable mark lets the rest of a pale or shifted sheet pass.

## Commands
A request is one line, and so is its reply. But a connection that begins as HTTP, TLS or STUN does,
such as with `GET / HTTP/1.1`, is closed with no reply, so that a web page can't send commands. Nor
is there a reply to a line that's never finished, which isn't run.

| Request | Reply | What it does |
|-|-|-|
| `FORM block…` | `OK` | Sets the form for the sheets that are fed from now on |
| `LOAD grid` | `OK sheet=N` | Puts a sheet at the back of the hopper |
| `LOAD grid grid` | `OK sheet=N with=M` | Loads two sheets stuck together, which will double feed |
| `FEED` | `OK sheet=N status=…` | Moves the front sheet into the path, and reads it |
| `PATH` | `OK sheet=N status=…` | Repeats the reading of the sheet in the path |
| `STACK N` | `OK sheet=N tray=accepted` | Stacks the sheet in the path, if it's `clear` or `settled` |
| | `DIVERTED sheet=N tray=aside` | Otherwise sets it aside |
| `STACK N answers=LIST` | as for `STACK N` | Does the same, but only if the sheet has just these answers |
| `ASIDE N` | `OK sheet=N tray=aside` | Sets aside the sheet in the path |
| `REFEED N` | `OK sheet=N` | Moves a sheet from the aside tray to the back of the hopper |
| `REFEED N keep` | `OK sheet=N` | Does the same, and the sheet keeps its operator's decisions |
| `VIEW N ROW` | `OK sheet=N row=ROW A=… B=…` | Shows a row of the sheet in the path |
| `SETTLE N ROW=ANSWER…` | `OK sheet=N status=…` | Records decisions for the sheet in the path |
| `TRAY accepted`, `TRAY aside` | `OK N=status …` | Lists a tray, in the order that its sheets last arrived |
| `COUNT` | `OK loaded=… hopper=… path=… accepted=… aside=…` | Counts the sheets |
| `RESET` | `OK` | Takes away the form and every sheet |

| Status | Followed by | Meaning |
|-|-|-|
| `clear` | `orientation=… answers=… erasures=…` | Every row has an answer or is blank |
| `ambiguous` | the same | At least one row is `?` |
| `settled` | the same | Every row that was `?` has been settled |
| `double_feed` | `with=M` | Two sheets are in the path. STACK N or ASIDE N moves both |
| `both_edges` | | Both edges have a cell of 4 or more, so either end could be the top |
| `smudged_timing` | | The timing track has a cell of 4 or 5 |
| `timing_count` | `expected=… found=…` | The count of timing marks isn't the form's |
| `uneven_timing` | | One step between the marks' centers is at least twice another, or one mark is more than twice as thick as another |
| `too_narrow` | | The form has a bubble on or beyond the sheet's last column |
| `stray_ink` | `line=L` | Line L is the first with stray ink, counting from 0 at the top of the upright sheet |
| `blank_with_ink` | | Every row would be blank, but a cell outside the edge columns is 2 or more |

A refused request changes nothing, and gets `ERR` and one word: `bad_arguments`, `bad_grid`,
`bad_form`, `no_form`, `hopper_empty`, `path_occupied`, `path_empty`, `wrong_sheet` (N isn't the
sheet in the path), `not_aside`, `unreadable`, `bad_row`, `bad_answer`, `answers_differ` or `full`
(20,000 sheets have been loaded since the last reset, or memory is short). After `unknown_command`,
`line_too_long` (over 64 KiB) or `overloaded`, the server closes the connection.

**If callers share a machine, use `STACK N answers=LIST`.** Another caller may settle the sheet or
feed it again after you've seen it, and a plain STACK would accept it with answers that you never saw.
LIST has to be exactly what PATH would show after `answers=` at that moment. Otherwise, or if the sheet
has a fault, the reply is `ERR answers_differ`, and the sheet stays in the path. LIST is one or more
items with commas between, each a capital letter, `-`, `*` or `?`. Anything else after N is
`bad_arguments`, which comes first. Then come `path_empty` and `wrong_sheet`.

20,000 of the largest sheets take about 390 MB, whether they're in the hopper or the aside tray. That
includes room for all of their decisions, which is reserved as each is loaded, however many forms are
used.

A caller may send requests ahead of their replies, but has to keep reading as it sends. The server
stops reading while its replies are backed up, and cuts the caller off after 60 seconds of that.

## A second pass
**REFEED** gets `not_aside` for any sheet that isn't in the aside tray. The sheet keeps its number, its
grid and which way up it lies. It isn't a new load, so it's never refused as `full`. Its next FEED
reads it afresh against the form then in force. A pair comes apart in the aside tray, where its top
sheet is listed first. Either can be refed, and is then fed alone.

A plain REFEED discards the sheet's decisions for good. With **`keep`**, the sheet keeps those that it
had when it was last set aside, by ASIDE or by a STACK that diverted it. They're in the reply to its
next FEED, unless that has a fault, and are then like any others, so another `keep` carries them on.
`keep` is in lower case. Any other word after N, or anything after `keep`, is `bad_arguments`, which
comes before `not_aside`.

A kept decision, including `-` or `*`, stands only if its row has just the same bubbles, in the same
columns, as when it was made. It doesn't matter how the form was written, what its other rows are, or
which forms were in force meanwhile. If the sheet is read with other bubbles in that row, the decision
is gone for good. A feed that ends in a fault shows no decisions, and loses none: the sheet is set aside
with those that it came with.

**VIEW** gives the cells that each bubble was judged from, upright, with `/` between lines, as in
`A=98/79 B=00/45`. Rows count from 1.

**SETTLE** takes one or more decisions, in any order, for rows that the machine read as `?`. An ANSWER
is the letter of a bubble that's a mark or is doubtful, `-` for no answer, or `*` for a void row. A
later SETTLE may add decisions or replace them, and none moves the sheet. Decisions stand in
`answers=`, and the reading then ends with their rows in rising order, as in `settled=1,3`, even
while it's still `ambiguous`. PATH gives the same reading.

VIEW and SETTLE go by the form that the sheet was read with. They give the first of these refusals
that applies, and a refused SETTLE records none of its decisions:
1. `bad_arguments`: an argument is missing, extra or malformed, or a row is named twice. A well-formed
   ANSWER is one capital letter, `-` or `*`.
2. `path_empty` or `wrong_sheet`.
3. `unreadable`: the sheet has a fault, including a double feed.
4. For the leftmost decision that's wrong, or VIEW's row: `bad_row` if there's no such row or it can't
   be settled, and else `bad_answer`.

## What's proved
**Reading a sheet**
- A grid is taken exactly when it's a rectangle of digits within the limits, and its cells are those
  digits. A form that's taken keeps its limits, and its bubbles don't overlap.
- A sheet gets the first fault that it has, from `both_edges` to `blank_with_ink` in the table above,
  and its rows are read exactly when it has none. So one with a smudged or uneven timing track or the
  wrong count of marks is never read.
- A sheet with stray ink is never read, so it's never accepted from that feed. If that's its only
  fault, it's reported with the first such line. That line is in no row and has a dark cell that isn't
  a spill, so spills and faint ink alone are never taken for stray ink.
- Each bubble is judged from the cells where its columns cross its row's timing mark, with each cell
  counted once.
- A row has an answer exactly when one bubble is a mark and no other has a cell above 3, and is
  blank exactly when none has. Every other row is ambiguous. So an erasure is never the answer, and
  never spoils one. A row lists all of its erasures, and nothing else.
- A sheet gives the same rows, or the same fault and line, whichever way up it's fed.

**Settling it**
- VIEW gets any row of a sheet that was read, with the very cells that gave its answer and erasures.
- A decision is allowed only in a row that the machine read as ambiguous, and never for a clean or
  erased bubble. A sheet that has one is never `clear`, and the machine's own reading is kept unchanged.
- The sheet in the path takes a SETTLE exactly when it was read and every decision is allowed. Each
  row that's named then has its decision, and the others keep theirs.
- Each decision is parsed from its own word, and no row is named twice.
- VIEW and SETTLE go by the form that the sheet was read with.
- A new sheet has no decisions. One that was read is set aside with just those that it had in the path,
  and one that had a fault with those that it came with. Nothing that's done to another sheet changes
  them. `REFEED N keep` keeps them, and `REFEED N` discards them.
- When a sheet is read again, a kept decision stands exactly if its row has the same bubbles, in the
  same columns, as when it was made. The sheet gets no others.

**Moving it**
- A plain STACK accepts the sheet in the path exactly when its latest feed had no fault, and every
  ambiguous row from that feed has been settled. ASIDE never accepts a sheet.
- A STACK that names answers does the same if the sheet was read and has just those, with each decision
  in its row. Otherwise it moves nothing. Each answer is parsed from its own item of the list.
- A sheet whose rows were all read as blank is accepted only if it has no cell above 1 outside its edge
  columns.
- A pair stays stuck until it's set aside or there's a reset. It's fed as a double feed, and neither
  sheet is accepted while it's stuck.
- A sheet can be refed exactly when it's in the aside tray. It goes to the back of the hopper, stuck
  to no other, and isn't counted as a load.
- Every sheet loaded since the last reset is in exactly one of the hopper, the path and the trays,
  and the machine's counts of them add up. A tray's list has each of its sheets once, in the order
  that they last arrived, with the status that it had in the path.
- Sheets are fed in the order that they were loaded or refed, unaltered, and are read against the
  latest form. Only SETTLE changes a reading while it waits in the path. Only FORM and RESET change
  the form.
- A sheet goes to a tray only when it's in the path and a STACK or ASIDE line names it, or names the
  top sheet of its pair. It leaves the aside tray only by a REFEED line that names it, or a reset. Only
  RESET takes sheets away, and no number is used twice.
- A request reads or changes the machine in one step at most, and nothing else changes it. A command
  that the machine refuses changes nothing.
- A line is parsed whole, and a request that isn't refused is carried out. The server never repeats
  one that has succeeded, but a line that's sent twice is two requests.
- Only a FEED line feeds, and a LOAD, FORM or SETTLE line is parsed from all of its arguments, in order.

**Where the proofs stop**
- They cover one run of the server. A restart loses the form and every sheet, and numbers start again
  at 1, so a command that's retried after it can move a different sheet.
- They end at the machine's answer. The wording of a reply is only tested, including its letters and
  its row numbers. So it's only tested that `answers=` spells out the list that STACK compares, that
  each decision is listed in `settled=`, and that VIEW breaks a bubble's cells into the right lines.
- That a form has the rows and columns that were written is only tested. So is the rest of parsing a
  line, that a valid one is taken and answered, and that a LOAD adds its sheets just once.
- Which `ERR` word a refusal gets is only tested.
- They take the timing marks as they find them, and the columns as the form gives them. A sheet with
  no stray ink can still be accepted with wrong answers, if its damaged track passes for a good one or
  it's printed too far to one side.
- They rely on the library to run each step alone and keep its result. Callers that act at once are
  tested, and so are the time limits, the longest line and the closing of HTTP, TLS and STUN
  connections. The 60 seconds for a caller that doesn't read are the library's, and have no test here.
- Of memory, they say only that a sheet has a place for each row's decision from the time that it's
  loaded. That it can still be stacked, set aside with its decisions, refed and listed when memory is
  short is only tested.
- They don't rule out a panic. Indexes and sums that the compiler can't prove safe are checked at run
  time, and a panic in a request ends only that connection.

The tests include generated sheets, forms and damaged tracks, and plain models of stray ink, of an
operator's decisions and of the paper path. The scripts in test/ run the built server with a full
hopper of the largest sheets, and with too little memory for large sheets, for a mix of sizes, for a
second pass or for kept decisions. One settles every row of a full hopper, with a new FORM for
each feed.

## The code
In src/, `grid` and `form` are the inputs. `timing`, `bubbles`, `stray` and `reader` read a sheet,
`scan` holds that reading and an operator's decisions, `outline` remembers the bubbles that each was
made for, and `machine` moves the sheet. `protocol`, `reply` and `talk` speak to callers.
