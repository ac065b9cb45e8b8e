# Reviews

## 2027-01-07, at 5739f12
One bug, and it's about speed. No wrong screen, wrong edit or panic was found.

### What was tried
- About 104,000 random screens, against a separate model written from README.md and NOTES.md. They mixed panels, totals, hidden names, dead sensors, and nested lists with order, limits, numbers and `else`. Every batch gave the right text, redrew no line that stayed, made the fewest moves and ran no step twice.
- About 40 large or deep inputs, with up to 300,000 machines, 30,000 inputs, and nesting at and past the limit.
- Numbers at their limits, odd text and line endings, UTF-16, a folder, swapped arguments, a full disk, and the program piped into itself.
- Live feeds through standard input and a named pipe, silent for two minutes or interrupted in the middle of a batch.

### Bug: a row number that never shows makes each changed key cost the whole list
The screen:

    input offset: number = 0
    list ovens { temp: number = 0 }
    panel row(o in ovens, place: number, numbered: bool) {
      if numbered { "{place} {o.id} {o.temp}" } else { "{o.id} {o.temp}" }
    }
    screen { for n, o in ovens order by o.temp descending { row(o, n + offset, false) } }

The readings, in which one oven goes from the bottom to the top and back:

    seq -f 'add ovens m%.0f' 100000
    for i in $(seq 2000); do printf '\novens[m100000].temp = %d\n' $((i % 2 * 90)); done

**The right answer** takes under a second. This screen can never show a row number. Rule 11 of NOTES.md excepts only "row numbers that the screen uses", and README.md says that one change takes logarithmic time, "plus that of the row numbers that it changes on the screen".

**What it did:** `replay` took 85 s. With `row(o, n, false)` it prints the same bytes in 0.3 s. The time grows with the list: 200 such batches take 0.5 s for 10,000 ovens, and 8.8 s for 100,000. A `let r = n + 1` in the row is slow in the same way, whether nothing reads it or only a branch that's hidden in all rows but one.

### For the owner to decide
Each of these follows README.md or NOTES.md, and could still hurt an operator. The first three were seen on `for o in ovens where o.temp > 80 order by o.temp descending first room { "! {o.id}" } else { "No alarms" }`.

1. **An alarm list can still be a heading with a gap below.** If the only alarm's sensor dies (95, then `?`), its row goes and nothing takes its place. Adding an oven that has no reading yet removes "No alarms" too, which is the open question in NOTES.md. And `room = ?` hides an oven that's known to be at 90, with no `?` anywhere.
2. **"No alarms" can show when nothing says so.** It's there in batch 0, before any oven has been heard of. And if a feed dies after `remove ovens a`, before the lines that would add it back, an alarm at 95 becomes "No alarms", with exit code 0.
3. **One reading with 7 decimal places ends a live replay.** `ovens[a].temp = 95.1234567` is refused with exit code 1, so the last screen says "No alarms", and the later reading of 99 is never seen.
4. **Machines with no reading can push the hottest off the screen.** With `order by o.temp descending first 2`, adding two ovens replaces `a 300` with `b ?` and `c ?`.
5. **A total in an `else` is worked out from nothing each time that it appears.** On the readings above, `for o in ovens where o.temp > 80 { … } else { "All {count(p in ovens)} ovens OK" }` takes 33 s. With the count in a top-level `let`, it takes 0.14 s. README.md says that a hidden section has no state, but not what that costs or how to avoid it.
6. **Grouping keeps every pair of machines.** 100 production lines that each list their own alarms among 10,000 ovens, with an `else`, take 870 MB.
7. **Each operator rounds to 6 places.** With `x` at 3, `{1 / x * 300}` shows 99.9999. `{4999.6 / 1000000:.2}` is rounded twice, and shows 0.01 for 0.0049996.
8. **Wide characters put columns out of line.** `{"炉":<4}` gets three spaces, so it fills five terminal cells.

## 2027-01-07, at 7304007
A second review of the same code, which looked where the first didn't. It found one more bug about speed, and no wrong screen, wrong edit or panic. The bug above is still open.

### What was tried
- About 380,000 copies of the examples, with up to a few words or lines changed at random. Each refusal gave a place inside its file. For the 106,000 that compiled, `--trace` named the steps as `compile` does, neither option changed the edits, and `render` agreed with `--screen`.
- 300 batches of up to 3,000 changes among about 5,000 machines, with order, a changing limit, row numbers, and neighboring fields that become empty. Every edit was applied by a separate program, and every screen was right.
- A feed of 3,000,000 batches that kept adding and removing machines. Its memory and speed stayed level.
- Feeds through a terminal, a pipe that doesn't block, and a socket. A reset or a hang-up in the middle of a batch gives exit code 2, and lists nothing of that batch.
- A slow reader of the output, files reached through links, readings that were replaced or emptied while in use, the same log twice, and wrong command lines.
- About 20 large screens, such as 3,000 lists, 20,000 `else if` branches, 30,000 uses of a panel and a chain of 100,000 derived values.

### Bug: moving among rows that hide their number is slow, if many other rows show theirs
The screen numbers only the ovens that are in alarm:

    list ovens { temp: number = 50 }
    screen {
      for n, o in ovens order by o.temp descending {
        if o.temp > 80 { "{n} ! {o.id}" } else { "{o.id}" }
      }
    }

In the readings, 30,000 ovens are in alarm, and a cool one goes up and down among the other cool ones:

    seq -f 'add ovens m%.0f' 100000
    seq -f 'ovens[m%.0f].temp = 90' 30000
    for i in $(seq 10000); do printf '\novens[m100000].temp = %d\n' $((i % 2 * 20 + 40)); done

**The right answer** takes under a second. Each of the 10,000 batches has one edit, a move, and changes no number on the screen. README.md says that one change takes logarithmic time, "plus that of the row numbers that it changes on the screen".

**What it did:** `replay` took 55 s, and 62 s on a second run. Without `{n}` it lists the same edits for those batches in 0.4 s. The time grows with the rows in alarm: 2,000 such batches take 0.5 s with 1,000 of them, and 9.9 s with 30,000. Unlike the bug above, this number goes through no formula.

### For the owner to decide
Nothing in NOTES.md rules these out, and each could still hurt an operator or an engineer. The first three were seen on `for o in ovens where o.temp > 80 { "! {o.id}" } else { "No alarms" }`.

1. **An ordinary slip in a live feed ends the replay.** A late reading for an oven that was just removed, a second `add ovens a` from a feed that has reconnected, and a sensor that this screen doesn't declare are each refused with exit code 1. The last screen says "No alarms", and the later reading of 95 is never seen.
2. **A feed that sends no blank lines shows nothing, and gives no warning.** With a reading of 95 or 96 arriving each second, the screen stayed at "No alarms". And an alarm that comes and goes within one batch never shows.
3. **Nothing marks the end of a batch's edits** until the next batch begins. A live station has to make them as they come, and between `insert 1 "! a"` and `delete 2` it shows both the alarm and "No alarms".
4. **A total that no row shows can still keep every pair of machines.** Take a panel with `let hotter = count(p in ovens where p.temp > o.temp)`, which only `if details { … }` reads. With `details` the constant `false`, 3,000 ovens take 6 s and 3.3 GB. With the `let` inside that branch, they take 14 MB. Such a total takes as much memory after `o.id == selected and`, in an `else if` that only one row reaches, or in the row of an inner list that's empty.
5. **A row number in a condition costs every row that's renumbered.** With `if n <= 10 { … }` in the row, 200 changes of one key among 100,000 ovens take 6 s. `first 10` prints the same bytes in 0.15 s. Rule 11 allows this, but the sentence of README.md that's quoted above doesn't.
6. **`--screen` is slow when most of a long list changes.** Reversing 200,000 rows takes 20 s with it, and 1.6 s without. For 100,000 rows it takes 5 s.
7. **A format with a leading zero is accepted, and pads with spaces.** `"{h:02}:{m:02}"` shows ` 7: 5`, and not `07:05`.
8. **A flat table of codes counts as nesting.** A formula with 250 cases of `if code == 1 then "…" else if …` is refused as "nested too deeply", though a section can have 20,000.
