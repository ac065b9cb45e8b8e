# Notes

## Open questions
- Should the readings be limited too? The ticket's limits refuse a screen for what it multiplies by itself. But forty lists inside each other still use up all memory once the list has two machines, and so can a very long text reading that a screen repeats many times. Refusing those would end a live replay on a good reading, and refusing the nesting would lose screens that work today, so neither is done.

## Rules that must always hold
1. After each batch, applying the listed edits gives the same screen text as a complete fresh rendering, with each list in order and within its limit.
2. A derived value is calculated at most once per batch, and only after its inputs.
3. A section that was hidden shows current values as soon as it reappears.
4. A changed reading touches only what depends on it. Fixed content and fields whose text is unchanged are never written again.
5. The screen never makes up a value. What can't be known shows as `?`, and never as zero or "OK".
6. A faulty screen or batch is refused with its place in the file, and no part of a faulty batch reaches the screen.
7. However the readings are cut off, no part of an unfinished line reaches the screen.
8. A value that mentions a row's machine only where a constant rules it out is calculated once, outside that list.
9. A screen that gives an operator the wrong kind of value is refused with its place.
10. A row is never redrawn just to change its place, and no list moves more rows than it has to.
11. One changed key doesn't cost time in proportion to the list's length, except for renumbered rows that read their number.
12. A list's rows and its `else` are never on the screen together after a batch.
13. No reading is refused just for its decimal places.
14. An unknown value is never padded with zeros.
15. A screen that multiplies beyond the limits in README.md is refused with its place.

## Other rules
- A sensor that has no reading, a division by zero and whatever depends on them are unknown, and show as `?`.
- Quoted text with an unknown field still shows, as in `? of 2`, but is unknown to `==`, `!=` and `known`. Otherwise `if "{state}" != "fault"` would show "OK" for a dead sensor, against rule 5.
- A conditional section whose condition is unknown shows neither branch, and an unknown `where` leaves its machine out of a `for`.
- A list's `else` shows only if, at the end of a batch, the list has no machines or its `where` is known to be false for all of them. So while a machine's `where` is unknown and none passes, neither the rows nor the `else` show. The limit plays no part, even if it's unknown. Otherwise it's a hidden section, for rule 3.
- Widths and columns count Unicode characters, not terminal cells.
- A list or a total that really depends on another list's row may keep every pair of machines, whatever its `where` says.
- In rule 2, each use of a panel and each row of a list has its own derived values. One that doesn't mention the row's machine, even through other values, is calculated once, outside the list, even while no row shows it.
- In rule 8, a constant rules out a branch of `if … then … else` that a constant condition doesn't take, and the rest of an `and` or `or` that a constant on either side settles. An unknown constant takes neither branch, and settles nothing. Nothing cleverer counts, such as `o.temp - o.temp` being 0. A mistake in such a part is still refused.
- Where lists are nested, a value stays in the innermost row whose machine it really mentions, and so is repeated for each row around that one.
- A top-level derived value is kept up to date even if only hidden sections read it.
- Within a batch, a sensor's last reading wins. A batch that changes nothing is still listed, with no edits. Comments alone don't make a batch.
- Every line of readings ends with LF or CR LF, and one with a bare CR inside it is refused. Anything after the last LF is refused as cut off, at column 1, even a comment, spaces or a lone CR. A screen's lines may also end with CR, and its last needs no line break.
- Readings may be empty, or have only a byte-order mark.
- A faulty reading stops the replay, after the batches before it have been listed.
- Lists start empty, and show machines in the order in which they were added, except where `order by` tells them apart. A machine that's removed and added again is new: it has its initial values, comes after those that it ties with, and is deleted and inserted, not moved.
- A row beyond a list's limit is a hidden section, for rule 3. A row number is a position and not a reading, so it may change when a sensor dies, without breaking rule 5.
- A value that mentions a row's number belongs to that row, as if it mentioned the row's machine. A `let` in the row may hide the number.
- A value that's derived from a row's number isn't kept up to date while nothing in that row needs it. It's current by the time that anything does.
- A list's moves come before those of the lists inside it. A row that loses all its lines is deleted where it stood, and one that had none is inserted at its new place. One that swaps all its lines for others is still moved.
- A list inside another list's row is ranked again for each of those rows, even if its keys don't mention them.
- A machine's id has only ASCII letters, digits, `_` and `-`. After `add` or `remove` it's a word of its own, so `line#2` is refused, and isn't `line` with a comment.
- A branch that's swapped for another is deleted and inserted whole, even if some of their text is the same.
- A total is unknown if any machine's term or `where` is, except that `any` and `all` are known if the unknown values couldn't change them. With no machines, `count` and `sum` are 0, `any` is false, `all` is true, and the others are unknown.
- Products, quotients, averages and formats round half away from zero. A number in a screen that needs more than 6 decimal places is refused, even as a sensor's initial value.
- Text is never cut to its width, and can't hold control characters.
- An inner name may hide an outer one.
- A width is at most 9999. Formulas, sections and panels may each nest about 200 deep.
