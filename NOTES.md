# Notes

## Open questions about the spec
None.

## Rules that must always hold
1. The flow in a hose is the sum of the nozzles beyond it. A line's legs count as one hose, so their
   shares add up to exactly that sum.
2. A hose's friction loss is the academy's coefficient times its length times its flow squared.
3. The most demanding branch sets the pump pressure, and each other branch shows its excess.
4. With the pump and the throttles set as the answer says, no nozzle is starved or overpressured.
5. A length that isn't a whole number of sections is refused, and never rounded.
6. The equipment list is just what it takes to build the layout.
7. The normalized line describes the same layout, and so gives the same exercise.
8. A layout is refused as below zero just when the pressure is below zero at the start of a line,
   after any throttle on it, after a height change, or after an appliance with no hose or legs
   between it and the previous height change in its line, or the line's start if there's none. So no
   page gives a pump or throttle setting below zero.
9. No other way to deal a line's portions among its legs makes the greatest unrounded leg loss
   smaller.

## Other rules
- There are no built-in tables, and no table entry has a default or can be given twice.
- A number has at most 9 decimal places. A number or a result above about 9.2 billion is refused.
- A layout whose flows or losses are too large to work out is refused for that, and not as below
  zero. A pressure partway along a line may be of any size, since the page doesn't print it.
- Lengths, heights, diameters, flows and nozzle pressures have to be more than 0.
- Each friction loss and height change is rounded and then added, so that a student can check every
  sum. Those printed figures decide which branch sets the pressure, even in a near tie that exact
  figures would settle the other way.
- A half step of friction or height rounds away from zero. Nozzle pressures, and the losses of
  splitters and appliances, are used as the tables give them, unrounded.
- Each length is checked for whole sections as it's written, so `25x3 25x3` is refused. Then hoses of
  one size in a row are joined, as are climbs in a row and falls in a row. Nothing is reordered.
  Appliances are never joined, and nothing is joined across one, or from one leg to another.
- A splitter may have spare outlets, and an appliance spare inlets. Splitters nest at most 100 deep.
- A count stands for copies in its own place, so they get the labels that they'd have written out.
- A count may have leading zeros, and any spaces before its `of`. In `up 2 of` and `50x3 of`, the
  number is the height or the diameter, and `of` is a name.
- `1 of` is a count too, so it limits the whole layout to 1,000 parts, wherever it is.
- Parts are added up as each line or leg ends. The caret for too many is at the start of the line or
  leg where that's first found. A count that's over 1,000 by itself is refused as soon as it's read.
- The pump has as many outlets as its lines and their legs need.
- A leg whose share is 0 is still laid, listed and shown. If some legs have no friction at all, the
  first of those takes the whole flow.
- A line may have no hose.
- If branches tie, they all set the pressure.
- An excess that several branches share is throttled once, on the line that feeds them all.
- The equipment list has hoses, splitters, appliances and then nozzles, each in the tables' order.
- Splitters, appliances and nozzles can't have a name in common.
- A name starts with a letter, goes on with letters, combining marks, 0 to 9 or `_ - / .`, and
  isn't `up` or `down`. Accents count, whether they're typed with their letters or after them.
- In a name, i, I and Turkish ı and İ are all one letter, so two names can't differ only in those.
- Several layout arguments are joined with spaces into one layout. If `--tables` is given twice, the
  last one counts.
