# screens

A factory's operator stations are too slow to redraw everything whenever a reading changes. `screens` is a command that compiles a description of a screen into update routines, so that a changed reading touches only the fields that depend on it. Its main job is to replay batches of readings, and list the exact edits that each batch makes to the screen.

## A first replay
This screen is in examples/ovens.screen. It has a line for each oven, and says how many are too hot.

    input limit: number = 70
    list ovens { temp: number }

    let hot = count(o in ovens where o.temp > limit)

    screen {
      "OVENS"
      for o in ovens { "{o.id}: {o.temp} °C" }
      if hot > 0 { "{hot} too hot" } else { "all well" }
    }

These readings are in examples/ovens.readings. The blank line divides them into two batches.

    add ovens a
    add ovens b
    ovens[a].temp = 65
    ovens[b].temp = 68

    ovens[b].temp = 74

From the top of this project, build the program with `stet build -o tmp/screens`, and then replay the readings:

    $ tmp/screens replay examples/ovens.screen examples/ovens.readings
    batch 0
      insert 1 "OVENS"
      insert 2 "all well"
    batch 1
      insert 2 "a: 65 °C"
      insert 3 "b: 68 °C"
    batch 2
      replace 3:4 "68" with "74"
      delete 4
      insert 4 "1 too hot"

Batch 0 is the first drawing, before any readings. In batch 2, oven b gets too hot, so its temperature is replaced at line 3, column 4, and line 4 is swapped for another. Nothing else is written again.

The next sections explain the [commands](#commands), and how to write [screens](#screens) and [readings](#readings). Before you run a real station, read [Live feeds](#live-feeds), [Speed and memory](#speed-and-memory) and [What's proved, and what's only tested](#whats-proved-and-whats-only-tested). There's a larger example in examples/bottling.screen, with its readings beside it.

## Commands
- `replay SCREEN READINGS` lists each batch's edits. `--trace` adds the steps that ran, and `--screen` adds the edited screen.
- `compile SCREEN` prints the fixed content and the [routines](#routines).
- `render SCREEN READINGS` draws the screen afresh, as it is after all the readings.

The readings may be `-`, for standard input. This is how the ovens end up:

    $ tmp/screens render examples/ovens.screen examples/ovens.readings
    OVENS
    a: 65 °C
    b: 74 °C
    1 too hot

| Exit code | Meaning |
|-|-|
| 0 | The command succeeded. |
| 1 | There's a mistake in the screen or the readings. That includes readings that aren't UTF-8. |
| 2 | The command line is wrong, a file can't be read, or the screen isn't UTF-8. |
| 101 | The output can't be written, as on a full disk, or the program has panicked. |
| 141 | The output is a pipe that has been closed, as by `head`. |

## Screens
This version of the ovens has a panel, formats and a `where` too.

    input limit: number = 70                 # a reading: number, text or bool
    list ovens { temp: number, on: bool = true }

    let hot = count(o in ovens where o.temp > limit)

    panel row(o in ovens, unit: text) {
      "{o.id:<6}{o.temp:5.1} {unit}"         # each quoted text is one line
    }

    screen {
      "OVENS"
      for o in ovens where o.on { row(o, "°C") }
      if hot > 0 { "{hot} too hot" } else { "all well" }
    }

- A **derived value** is a `let`, at the top level or inside any braces. Their order doesn't matter, and a cycle is refused.
- A **panel** sees its parameters and the top-level names. It takes values, and machines from a list.
- **Formulas** have `+ - * /`, `< <= == != >= >`, `and or not`, `if c then a else b`, `abs(x)`, `known(x)` and quoted text with fields. Every machine has an `id`, which is text.
- **Totals** are `count(m in list)`, and `sum(x for m in list)` with `average`, `min`, `max`, `any` and `all` in the same form. Each may end with `where condition`.
- A **list** may be numbered, put in order and limited, and may end with an `else`, as in the next two sections.
- A **field** is `{formula}` or `{formula:format}`. The format `8.2` means at least 8 wide with 2 decimal places, and `<8` aligns to the left. A width of two or more digits that begins with 0, as in `08.2`, pads a number with zeros after any minus sign, though a `?` still gets spaces. Such a width is refused on text, on a bool and after `<`. The escapes are `\"`, `\\` and `\{`.
- **Numbers** are exact, with up to 12 digits before the point and 6 after.
- An input with no reading, a division by zero and a result out of range are **unknown**. They show as `?`, and so does what depends on them. Quoted text shows a `?` for just that field, but is unknown to `==`, `!=` and `known`. An `if` section whose condition is unknown shows no branch at all, and a `for` leaves out a machine whose `where` is unknown, so test `known(x)` where that matters.

### Order, limits and row numbers

    for n, o in ovens where o.on order by o.temp descending, o.id first 10 { "{n} {o.id}" }

`n,`, `where`, `order by` and `first` are each optional, and come in that order. Totals take only `where`. The words `order`, `by`, `descending` and `first` aren't reserved.

- **Keys** are formulas of any kind, and see the same names as `where`. Numbers rise, text goes by Unicode code point, and false comes before true. `descending` reverses just the key that it follows. Later keys settle ties, and machines that tie on every key stay in the order in which they were added. An unknown key comes first in either direction, and ties with other unknown keys. Quoted text with an unknown field is one.
- **`first`** shows at most that many of the machines that pass `where`, counting those whose rows have no lines. It's a number formula that sees only names from outside the row. It's rounded down, and if it's below 1 or unknown, no row shows. A row beyond the limit is hidden, and only its `where` and keys are kept up to date.
- **Machines with unknown keys can fill the limit,** since they come first, and so push the hottest off the screen. Here, ten ovens with no reading would hide one at 300 °C. To leave them out, add `known(o.temp)` to the `where`.
- **The row number** has any name but the machine's, and is seen only inside the braces. It counts from 1, as `first` does, and is always known.

### Empty lists

    for o in ovens where o.temp > limit { "! {o.id}" } else { "No alarms" }

Any `for` may end with an `else`, and a total may not. Its braces hold anything that a branch of an `if` may, and see only names from outside the row. There's no `else if` after a list.

- It shows if, at the end of a batch, the list has no machines or its `where` is false for all of them. A machine that passes keeps it away, even if its row has no lines or is beyond the limit.
- **A dead sensor doesn't pass for "No alarms".** If no machine passes, but the `where` is unknown for one, neither rows nor the `else` show. To list such a machine, write `where not known(o.temp) or o.temp > limit`, and to ignore it, `where known(o.temp) and o.temp > limit`.
- Its lines come and go as those of an `if` section just below the list do.

### Limits on size
Panels and texts can multiply, so a screen is measured as if it were written out in full, with a panel's body at each use. A branch that a constant condition rules out doesn't count. A screen is refused if it has more than:

- **1,000,000 characters in one quoted text in a formula.** A field counts as its width or its value, whichever is longer. A number, a bool or a reading counts as 20 characters, or as its initial text if that's longer, and `if … then … else` counts as its longer side.
- **5,000,000 parts.** Each line, `if`, `for` and use of a panel is a part, and so is each formula, and each smaller one inside it. A branch, a list and a total each add one more, plus one for each of those that they're inside. A formula counts again for each total that it's inside.
- **250,000,000 characters in all,** counting every name, every line and the value of every formula.

So 100,000 uses of a panel can have 50 parts and 2,500 characters each. The place that's given is that of the text that's too long, or else of what takes the screen over the limit. If that's inside a panel, it's the outermost use.

The limits are on the screen, and not on the readings. A list's row counts once, however many machines it gets, and a text reading may be of any length. So lists inside lists, or a very long reading that's shown many times, can still use up memory.

## Readings
Each line is one reading, and a batch ends at a blank line or the end of the input. `?` is the value of a sensor that has failed, and `#` begins a comment. There are four kinds of line:

    limit = 60           # sets an input
    add ovens a          # adds a machine to a list
    ovens[a].temp = 65   # sets one of a machine's sensors
    remove ovens a       # removes a machine

A number may have any count of decimal places. It's rounded to 6, once and half away from zero, and the rounded number is the reading for every purpose. It's refused if it then needs 13 digits before its point, or if it has an exponent, as `1e3` does. A number in a screen is never rounded, so one that needs more than 6 places is refused.

Every line ends with LF or CR LF, the last one too. Anything after the last LF may have been cut off, so it's refused, along with the rest of its batch. But the input can't show that a feed died between two lines of a batch: the lines that had arrived then count as the whole batch.

## Edits
An edit is an `insert`, a `delete`, a `replace` or a `move`. Its position is a line, or a line and a column, once the edits listed before it have been made.

A row of an ordered list that has lines both before and after a batch changes place only by a move. `move 7 to 2` or `move 7-9 to 2` takes those lines out, and puts them back so that the first of them is line 2. Each move carries one whole row, with the lines that it had before the batch, and each list makes the fewest moves that give its new order. A batch lists its moves first, each on the screen that the one before it left, and then its other edits from top to bottom.

## Live feeds
`replay` answers each batch as soon as it ends, so it can follow a feed on standard input. There are two things to plan for.

- **Any faulty reading ends the replay,** with exit code 1, after the batches before it have been listed. That includes a late reading for a machine that has been removed, a second `add` of a machine that's already there, and a reading for a sensor that the screen doesn't declare.
- **Nothing marks the end of a batch's edits.** The next thing that's printed is the heading of the next batch, whenever that one ends. So a station has to make the edits as they come.

## Speed and memory
A batch costs time only in the steps that its changes reach. These rough figures are for a list of 100,000 machines.

| Replay | Time | Memory |
|-|-|-|
| 200,000 small batches, as in test/size.sh | 4 seconds | 270 MB |
| 100,000 changed keys in an ordered list, one in each batch | 3.5 seconds | 190 MB |
| The same, with `first 10` | 1.5 seconds | 110 MB |

- **A total in a hidden section is worked out afresh each time that the section appears,** which visits every machine. A top-level `let` avoids that, since it's kept up to date even while only hidden sections read it.
- **A total in a row's `let` that mentions the row keeps every pair of machines,** even if only a hidden branch reads it. An example is `let hotter = count(p in ovens where p.temp > o.temp)`. Putting the `let` inside that branch avoids that, since only the rows that show the branch then keep the total.
- **A list or a total that depends on another list's row costs as much again for each of those rows.** It may keep every pair of machines, whatever its `where` says. An ordered list inside another list's row is ranked again for each of those rows, even if its keys don't mention them.
- **Row numbers cost time in the rows that read them.** One changed key takes logarithmic time, plus that of each renumbered row that reads its number, even if nothing in that row then changes. So `if n <= 10` costs time in every row that's passed, and `first 10` doesn't. A row doesn't read its number in a section that's hidden, in a branch of a formula that isn't taken, or after an `and` or `or` that's already settled, as in `o.temp > 80 and n <= 10` for a cool oven. Formulas go from left to right, so `n <= 10 and o.temp > 80` does read it. A total doesn't read the amount of a machine whose `where` is false. A derived value, a total or a panel's argument counts only where a line or a section really reads it.
- **A list's `else` takes about 40 MB more for 100,000 machines.** One machine's change visits no other to find out whether the list is empty.
- **A screen that's just within the [limits on size](#limits-on-size) can take 2 to 3 GB.** Refusing a larger one takes about a second at most.

## Routines
You need this section only to read what `compile` and `--trace` print. The screen has a routine, and so does each branch and each list's row.

    $ tmp/screens compile examples/ovens.screen
    readings
      limit  -> mark #1
      add or remove ovens  -> mark #0 #3
      ovens[].temp  -> mark #1 #5

    routine 0
      fixed
        "OVENS"
        section #3
        section #6
      update
        #0 gather routine 1 for o in ovens  -> mark #2
        #2 hot = count of #1  -> mark #6 #7
        #3 show routine 2 for o in ovens
        #6 show routine 3 if (hot#2 > 0), else routine 4

    routine 1
      update
        #1 contribute 1 where o.temp > limit  -> mark #2

    routine 2
      fixed
        "{#4}: {#5} °C"
      update
        #4 write {o.id}
        #5 write {o.temp}

    routine 3
      fixed
        "{#7} too hot"
      update
        #7 write {hot#2}

    routine 4
      fixed
        "all well"

Steps are numbered across all routines, each after the steps that it reads. A line such as `ovens[].temp  -> mark #1 #5` says which steps a change marks. A batch runs the marked steps from lowest to highest, and a step marks others only if its result changed. A hidden section has no state and runs nothing. When it appears, all of its steps are marked.

A value that doesn't mention a row's machine or number is moved out of that list, so it stays up to date even while no row shows it. A mention doesn't count in a part that a constant rules out: a branch of `if … then … else` that a constant condition doesn't take, or the rest of an `and` or `or` that a constant on either side settles.

A list that has a row number, `order by` or `first` takes three steps. For the list in [Order, limits and row numbers](#order-limits-and-row-numbers), they are:

    #0 survey routine 1 for o in ovens
    #1 rank where o.on by o.temp descending, o.id  -> mark #2
    #2 show routine 2 for n, o in ovens in the order of #1, first 10  -> mark #3

`survey` keeps a copy of routine 1 for every machine. `rank` runs there, and works out the machine's `where` and keys, or says `as added` if there are no keys. `show` keeps a copy of routine 2 for just the rows within the limit. `n#2` is the number that it gives a row, and it marks the steps that read that only in rows whose number has changed, and that are reading it.

If a derived value or a total reads the number, that list's `show` comes after all the steps around it, and its rows' steps come after that. A row that isn't reading its number lets those values fall behind. The next batch that marks any step in that row runs `show` too, which brings them up to date first.

A list's `else` is compiled as `if not any(…) { … }` just below the list, where `any` is of the list's `where`, or of `true` if it has none. So it adds four steps. For the list in [Empty lists](#empty-lists), they are:

    #3 gather routine 3 for o in ovens  -> mark #5
    #4 contribute o.temp > limit  -> mark #5
    #5 any of #4  -> mark #6
    #6 show routine 4 if (not #5)

`gather` keeps a copy of routine 3 for every machine, `contribute` runs there and says whether that machine passes, and `any` says whether one does. Routine 4 has the lines of the `else`. So each machine's `where` is worked out twice, once for its row and once here. The two share its derived values, and any total in it that doesn't mention the row's machine.

In a routine, `o'` is a machine called `o` inside the row of another `o`. A `?` is a constant that's unknown, and `?"…"` is constant text with an unknown field.

## What's proved, and what's only tested
The proofs cover parts of the program. How those parts are joined is only tested, and so is the main rule, that the edited screen equals a fresh rendering. That includes reading a screen (its names, and which operators bind first), splitting readings into batches, and writing a value as text (its digits, rounding and width). Most proofs say nothing about a call that panics, and the absence of panics is only tested.

### Proved
These hold for all inputs.

- **Steps.** In a batch, every marked step gets its turn, in rising order, and only once for each row. Choosing the rows in which to mark it is only tested.
- **What a change reaches.** A change's list of steps to mark has exactly those whose formulas mention it, and nothing else can change a formula's value. Tying a formula to its totals, and fetching a value from the right row, are only tested.
- **Readings.** A reading is stored for its own sensor and no other. A line that's refused for what it says changes no value. Getting the right reading from a line, refusing a line that's cut off, and keeping the rest of a faulty batch off the screen are only tested.
- **Batches.** A sensor counts as changed exactly if it ends the batch with another value than it began with. For a machine's sensor, the machine has to be there for the whole batch. A batch reports every machine that came or went, and no other as new. That it reports each just once, and the new ones in the order in which they were added, is only tested.
- **Constants.** Working them out in advance doesn't change the value of an operator, a chain of operators or quoted text, or the text of a line. That includes dropping the rest of an `and` or `or` that a constant settles. Dropping the branches that a constant condition rules out is only tested.
- **Operators.** Each gives the exact answer, rounded half away from zero to 6 decimal places. The next operator gets that rounded answer, so `1 / 3 * 300` is 99.9999. Given known operands, an answer is unknown only for a division by zero or a result out of range.
- **Unknown values.** An operator with an unknown operand gives unknown, except for `known`, and an `and` or `or` that the other side settles. Quoted text is known only if all of its fields are. Whatever its format, an unknown number shows as `?`, padded with nothing but spaces.
- **Totals.** Each of the seven is right for the values that it's given. A machine is left out of a total only if its `where` is false. A total is unknown only if a machine's value or `where` is unknown and the others don't settle it, if it's out of range, or if it's an `average`, `min` or `max` of nothing. Giving it each machine's current value is only tested.
- **Line numbers.** A running count of the lines above a row equals the sum of the heights that it's given. Giving it the right heights, and getting an edit's line from those counts, are only tested.
- **Comparing two keys.** An unknown key comes before every known one in either direction, and ties with other unknown keys. Numbers and bools rise, or fall if `descending`. The order of text, how ties are settled, and that a list uses the keys and directions that its screen names are only tested.
- **Limits.** A limit allows row `n` exactly if it's known and is at least `n`. Showing just those rows is only tested.
- **Ordered lists.** The tree that holds a list's rows keeps them sorted, adds or removes one without disturbing the others, and knows each row's position and the lines above it. That it stays balanced, and so fast, is only tested.
- **Fewest moves.** Given a list's old and new order, as blocks of rows that keep together, the blocks chosen to stay are already in order, and no other choice leaves more rows in place. Finding the blocks, and the moves for the other rows, is only tested.

### Checked on every run
The program checks that a step reads only earlier steps and is never marked after its turn, that a total's values are of its kind, and that the row that's taken out of a tree is the one that was asked for. It stops with a panic if one of those fails.

### Only tested
These are tested on random screens and readings, as well as on examples.

- After each batch, the edited screen equals a separate plain model's fresh rendering, including sections that reappear. The random screens have every operator, total and kind of value, formats, long chains, ordered lists with limits and row numbers, lists with an `else`, and inner names that hide outer ones. Their lists have at most four or five machines, or up to 80 on a simpler screen. With 100,000, test/size.sh and test/order.sh check only the number of lines that the edits leave, and test/order.sh that no changed key takes two moves, and that `render` agrees with `sort`.
- A list's `else` shows just when the model's does, and so never along with its rows. With 100,000 machines and one alarm at a time, test/else.sh checks every edit.
- A batch inserts only lines that weren't showing, and replaces only fields whose text has changed.
- Each move carries one whole row as it was, and no list makes more moves than it has to, even inside another.
- A batch runs exactly the steps that are new or whose inputs have changed, each once and in order. A new number counts only in a row that reads it or is catching up, and a derived value or a term counts as changed if it starts or stops using a number. With 100,000 machines, test/numbers.sh times fourteen ways to hide a number, and checks every move. A derived value or a total that doesn't mention a row's machine or number, even through other values, is calculated outside that list. So is one that mentions it only where a constant rules it out.
- On a screen that doesn't use `known`, `order by`, `first` or row numbers, a sensor that dies can make lines vanish or show `?`, but makes none say anything new.
- A faulty reading is refused with its place, and nothing from its batch is shown. A screen with one wrong word is either refused or kept up to date.
- However a text grows, it's refused as soon as it passes its limit, and no sooner. For the other two limits, test/limits.sh multiplies each thing that a panel can hold, and checks that 100,000 uses of a small one still work.
- A reading with any count of decimal places is stored as the nearest millionth.
- Readings that are cut partway through a line are refused at that line, and only the batches that had ended are listed.
- `add` and `remove` act only on the machine that they name, and no comment or line ending hides a line.
- The listing never gives one name to two things that a step can read, and a listed field that reads only inputs compiles to the same field again.

Every operator and total is tested with every mix of kinds. An operand of the wrong kind is refused with its place, even in a part that a constant rules out, and the answer has the right kind. The proofs about operators and constants rely on that.

The messages for other mistakes, their places in a screen, and the layout of the listing are tested only on examples.

To check all of this, run `stet prove --thorough`, and then `stet test --thorough --scripts`. NOTES.md has the rules that must always hold and some finer points, and AGENTS.md has a map of the code.
