# Notes

## Rules that must always hold
1. After each batch, applying the listed edits gives the same screen text as a complete fresh rendering. Each list is then in order and within its limit, and never shows both its rows and its `else`.
2. A derived value is calculated at most once per batch, and only after its inputs. One that mentions a row's machine only where a constant rules it out is calculated once, outside that list.
3. A section that was hidden shows current values as soon as it reappears. That includes a list's `else`, and a row that was beyond its list's limit.
4. A changed reading touches only what depends on it. Fixed content and fields whose text is unchanged are never written again, a row is never redrawn just to change its place, and no list moves more rows than it has to.
5. The screen never makes up a value. What can't be known shows as `?`, never as zero or "OK", and is never padded with zeros.
6. A faulty screen is refused with its place in the file. That includes one that gives an operator the wrong kind of value, or that multiplies beyond the limits in README.md.
7. A faulty batch is refused with its place in the file, and no part of it reaches the screen. An unfinished line is always a fault, however the readings were cut off, and a reading's count of decimal places never is.
8. One changed key doesn't cost time in proportion to the list's length, except for renumbered rows that read their number.

## Other rules

### Values and text
- An inner name may hide an outer one, so a `let` in a row may hide the row's number.
- A total is unknown if any machine's term or `where` is, except that `any` and `all` are known if the unknown values couldn't change them. With no machines, `count` and `sum` are 0, `any` is false, `all` is true, and the others are unknown.
- Averages and formats round half away from zero, as operators do.
- A sensor's initial value is a number in a screen and not a reading, so it's refused if it needs more than 6 decimal places.
- Text is never cut to its width, and can't hold control characters.
- Widths and columns count Unicode characters, not terminal cells.
- A width is at most 9999. Formulas, sections and panels may each nest about 200 deep.

### Where a value is calculated
- In rule 2, each use of a panel and each row of a list has its own derived values.
- A value stays in the innermost row whose machine or number it really mentions, even through other values. Where lists are nested, it's repeated for each row around that one.
- In rule 2, an unknown constant takes neither branch of `if … then … else`, and settles no `and` or `or`. Nothing cleverer than README.md describes counts as a constant, such as `o.temp - o.temp` being 0. Any mistake in a part that's ruled out is still refused.

### Lists and edits
- Lists start empty, and show machines in the order in which they were added, except where `order by` tells them apart.
- A machine that's removed and added again is new: it has its initial values, comes after those that it ties with, and is deleted and inserted, not moved.
- A row number is a position and not a reading, so it may change when a sensor dies, without breaking rule 5.
- A list's moves come before those of the lists inside it. A row that loses all its lines is deleted where it stood, and one that had none is inserted at its new place. One that swaps all its lines for others is still moved.
- A branch that's swapped for another is deleted and inserted whole, even if some of their text is the same.

### Readings
- Within a batch, a sensor's last reading wins. A batch that changes nothing is still listed, with no edits. Comments alone don't make a batch.
- A line of readings with a bare CR inside it is refused. What follows the last LF is refused at column 1, even if it's a comment, spaces or a lone CR. A screen's lines may end with LF, CR LF or CR, and its last needs no line break.
- Readings may be empty, or have only a byte-order mark.
- A machine's id has only ASCII letters, digits, `_` and `-`. After `add` or `remove` it's a word of its own, so `line#2` is refused, and isn't `line` with a comment.
