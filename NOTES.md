# Notes

## Open questions about the spec
None.

## Rules that must always hold
1. The flow in a hose is the sum of the nozzles beyond it. A line's legs count as one hose, so their
   shares add up to exactly that sum.
2. A hose's friction loss is the academy's coefficient times its length times its flow squared.
3. The most demanding branch sets the pump pressure, and each other branch shows its excess.
4. With the pump and the throttles set as the answer says, no nozzle is starved or overpressured.
5. A length that isn't a whole number of sections is refused, and never rounded.
6. The equipment list is just what it takes to build the layout.
7. The normalized line describes the same layout, and so gives the same exercise.
8. A layout is refused as below zero just when the pressure is below zero at the start of a line,
   after any throttle on it, after a height change, or after an appliance with no hose or legs
   between it and the previous height change in its line, or the line's start if there's none. So no
   page gives a pump or throttle setting below zero.
9. No other way to deal a line's portions among its legs makes the greatest unrounded leg loss
   smaller.

## Other rules
- **Figures.** Lengths, heights, diameters, flows and nozzle pressures have to be more than 0. A
  layout whose flows or losses are too large to work out is refused for that, and not as below zero.
  A pressure partway along a line may be of any size, since the page doesn't print it.
- **Rounding.** A friction loss or a height change is rounded before it's added, so that a student
  can check every sum, and a half step rounds away from zero. Nozzle pressures, and the losses of
  splitters and appliances, are used as the tables give them.
- **Joining.** Each length is checked for whole sections before it's joined, so `25x3 25x3` is
  refused. Nothing is reordered, or joined from one leg to another.
- **Shape.** A line may have no hose. A splitter may have spare outlets, and an appliance spare
  inlets, and the pump has as many outlets as it needs. Splitters nest at most 100 deep.
- **Counts.** A count may have leading zeros, and any spaces before its `of`. In `up 2 of` and
  `50x3 of`, the number is the height or the diameter, and `of` is a name. Even `1 of`, wherever it
  is, limits the whole layout to 1,000 parts. They're added up as each line or leg ends, and the
  caret for too many is at the start of the line or leg where that's first found. A count that's
  over 1,000 by itself is refused as soon as it's read.
- **Names.** Splitters, appliances and nozzles can't have a name in common. A name starts with a
  letter, goes on with letters, combining marks, 0 to 9 or `_ - / .`, and isn't `up` or `down`.
  Accents count, whether they're typed with their letters or after them, but i, I and Turkish ı and
  İ are all one letter.
- **The page.** The equipment list has hoses, splitters, appliances and then nozzles, each in the
  tables' order. An excess that several branches share is throttled once, on the line that feeds
  them all.
- **Arguments.** Several layout arguments are joined with spaces into one layout. If `--tables` is
  given twice, the last one counts.
