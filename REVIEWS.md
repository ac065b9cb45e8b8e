# Reviews

## 2027-01-07, at 5739f12
One bug, and it's about speed. No wrong screen, wrong edit or panic was found.

### What was tried
- About 104,000 random screens, against a separate model written from README.md and NOTES.md. They mixed panels, totals, hidden names, dead sensors, and nested lists with order, limits, numbers and `else`. Every batch gave the right text, redrew no line that stayed, made the fewest moves and ran no step twice.
- About 40 large or deep inputs, with up to 300,000 machines, 30,000 inputs, and nesting at and past the limit.
- Numbers at their limits, odd text and line endings, UTF-16, a folder, swapped arguments, a full disk, and the program piped into itself.
- Live feeds through standard input and a named pipe, silent for two minutes or interrupted in the middle of a batch.

### Bug: a row number that never shows makes each changed key cost the whole list
The screen:

    input offset: number = 0
    list ovens { temp: number = 0 }
    panel row(o in ovens, place: number, numbered: bool) {
      if numbered { "{place} {o.id} {o.temp}" } else { "{o.id} {o.temp}" }
    }
    screen { for n, o in ovens order by o.temp descending { row(o, n + offset, false) } }

The readings, in which one oven goes from the bottom to the top and back:

    seq -f 'add ovens m%.0f' 100000
    for i in $(seq 2000); do printf '\novens[m100000].temp = %d\n' $((i % 2 * 90)); done

**The right answer** takes under a second. This screen can never show a row number. Rule 11 of NOTES.md excepts only "row numbers that the screen uses", and README.md says that one change takes logarithmic time, "plus that of the row numbers that it changes on the screen".

**What it did:** `replay` took 85 s. With `row(o, n, false)` it prints the same bytes in 0.3 s. The time grows with the list: 200 such batches take 0.5 s for 10,000 ovens, and 8.8 s for 100,000. A `let r = n + 1` in the row is slow in the same way, whether nothing reads it or only a branch that's hidden in all rows but one.

### For the owner to decide
Each of these follows README.md or NOTES.md, and could still hurt an operator. The first three were seen on `for o in ovens where o.temp > 80 order by o.temp descending first room { "! {o.id}" } else { "No alarms" }`.

1. **An alarm list can still be a heading with a gap below.** If the only alarm's sensor dies (95, then `?`), its row goes and nothing takes its place. Adding an oven that has no reading yet removes "No alarms" too, which is the open question in NOTES.md. And `room = ?` hides an oven that's known to be at 90, with no `?` anywhere.
2. **"No alarms" can show when nothing says so.** It's there in batch 0, before any oven has been heard of. And if a feed dies after `remove ovens a`, before the lines that would add it back, an alarm at 95 becomes "No alarms", with exit code 0.
3. **One reading with 7 decimal places ends a live replay.** `ovens[a].temp = 95.1234567` is refused with exit code 1, so the last screen says "No alarms", and the later reading of 99 is never seen.
4. **Machines with no reading can push the hottest off the screen.** With `order by o.temp descending first 2`, adding two ovens replaces `a 300` with `b ?` and `c ?`.
5. **A total in an `else` is worked out from nothing each time that it appears.** On the readings above, `for o in ovens where o.temp > 80 { … } else { "All {count(p in ovens)} ovens OK" }` takes 33 s. With the count in a top-level `let`, it takes 0.14 s. README.md says that a hidden section has no state, but not what that costs or how to avoid it.
6. **Grouping keeps every pair of machines.** 100 production lines that each list their own alarms among 10,000 ovens, with an `else`, take 870 MB.
7. **Each operator rounds to 6 places.** With `x` at 3, `{1 / x * 300}` shows 99.9999. `{4999.6 / 1000000:.2}` is rounded twice, and shows 0.01 for 0.0049996.
8. **Wide characters put columns out of line.** `{"炉":<4}` gets three spaces, so it fills five terminal cells.
