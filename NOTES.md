# Notes

## Open questions
SPEC.md is a brief, so the screen language, the readings format and the edit format are our own. These choices are the ones that an owner might want another way.

- What should a screen show for a sensor that has no reading, or for a division by zero? We show `?`, and anything that depends on it is unknown too.
- Which branch of a conditional section shows when its condition is unknown? Neither does, so that a dead sensor never shows the "all is well" branch. It doesn't show the alarm branch either, so a screen should test `known(x)` where that matters.

## Rules that must always hold
1. After each batch, applying the listed edits gives the same screen text as a complete fresh rendering.
2. A derived value is calculated at most once per batch, and only after its inputs.
3. A section that was hidden shows current values as soon as it reappears.
4. A changed reading touches only what depends on it. Fixed content and fields whose text is unchanged are never written again.
5. The screen never makes up a value. What can't be known shows as `?`, and never as zero or "OK".
6. A faulty screen or batch is refused with its place in the file, and no part of a faulty batch reaches the screen.
