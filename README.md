# Hose Lay Shorthand

`hoselay` writes pump pressure exercises for instructors at a fire academy. You describe a branching
hose layout in one line, and it prints an equipment list and a worked answer, using your academy's
own tables and units. It's for the classroom, not the fireground.

## A first exercise
In this layout, 200 ft of 2.5 in hose runs to a wye, which feeds two smaller hoses. The second of
them climbs 20 ft. From this folder, build the program and run it with the sample US tables:

    stet release -o out/hoselay
    out/hoselay --tables tables/us.txt '200x2.5 wye(150x1.75 fog150, 100x1.75 +20 fog125)'

```text
LAYOUT
  200x2.5 wye(150x1.75 fog150, 100x1.75 up 20 fog125)

EQUIPMENT
  5 x  1.75 in hose (50 ft section)
  4 x  2.5 in hose (50 ft section)
  1 x  wye splitter (2 outlets)
  1 x  fog125 nozzle (125 gpm at 100 psi)
  1 x  fog150 nozzle (150 gpm at 100 psi)

STEP 1. Add up the nozzles beyond each line
  L1    pump to wye    150 + 125 = 275 gpm
  L1.1  wye to fog150  150 gpm
  L1.2  wye to fog125  125 gpm

STEP 2. Find the pressure lost in each line
  Friction loss = coefficient x (length / 100 ft) x (flow / 100 gpm)^2
  Friction and height are rounded to the nearest 0.1 psi.

  L1    200 ft of 2.5 in hose   2 x (200/100) x (275/100)^2     30.3 psi
        wye                     275 isn't over 350 gpm           0.0 psi
        total                                                   30.3 psi
  L1.1  150 ft of 1.75 in hose  15.5 x (150/100) x (150/100)^2  52.3 psi
  L1.2  100 ft of 1.75 in hose  15.5 x (100/100) x (125/100)^2  24.2 psi
        up 20 ft                0.5 x 20                        10.0 psi
        total                                                   34.2 psi

STEP 3. Add up each branch, from the pump to its nozzle
  Branch  Nozzle  Nozzle + line losses     Demand    Excess
  L1.1    fog150  100.0 + 30.3 + 52.3   182.6 psi   0.0 psi
  L1.2    fog125  100.0 + 30.3 + 34.2   164.5 psi  18.1 psi

ANSWER
  Pump pressure: 182.6 psi at 275 gpm
  Branch L1.1 (fog150) sets the pressure.
  Throttle L1.2 at the wye by 18.1 psi, down to 134.2 psi.
```

A *line* runs from the pump or a splitter to a nozzle or the next splitter. L1 is the pump's first
line, and L1.2 is the second line from L1's splitter. A *branch* is the whole way from the pump to a
nozzle, and has the name of its last line. The most demanding branch sets the pump pressure, and so
does any that ties with it. The others would get too much, so the answer says where to throttle.

LAYOUT is what you typed, in a standard spelling. Typing it back in gives the same exercise.

## Putting in your academy's tables
The program has no figures of its own, and those in the samples are only examples. Copy
[tables/us.txt](tables/us.txt) or [tables/metric.txt](tables/metric.txt), put in your own figures,
and give your file's name after `--tables`.

Each line of the file is one entry, and `#` starts a comment. The first four entries below are
needed once each, and so is `share` if any appliance has several inlets. The others are repeated for
each piece of equipment. Nothing has a default, and nothing can be given twice.

| Entry | Meaning |
|-|-|
| `units length ft diameter in flow gpm pressure psi` | These are the labels to print. Nothing is converted. |
| `friction length 100 flow 100` | Friction loss is coefficient x (length / 100) x (flow / 100)^2. |
| `height 0.5` | This is the pressure for each unit of height, in the length unit. |
| `round 0.1` | Each friction loss and height change is rounded to a multiple of this. |
| `share 0.1` | Hoses that are laid side by side share their flow in portions of this size. |
| `hose 1.75 coefficient 15.5 section 50` | A hose has a diameter, a coefficient and the length of one section. |
| `splitter wye outlets 2 loss 10 above 350` | A splitter's loss counts above that flow, or always if there's no `above`. |
| `appliance siamese inlets 2 loss 10 above 350` | An appliance's loss counts as a splitter's does, by the line's whole flow. |
| `nozzle fog150 flow 150 pressure 100` | A nozzle is rated for this flow and pressure. |

A number, here or in a layout, may have up to 9 decimal places. A number or a result over about 9.2
billion is refused.

## Writing a layout
Write each line in the order that the water flows. Names come from your tables, in either case.

| Write | For |
|-|-|
| `200x2.5` | a hose, as length x diameter |
| `up 20` or `+20`, `down 20` or `-20` | a height change |
| `standpipe` | an appliance, anywhere in a line |
| `fog150` | a nozzle, which ends the line |
| `wye(LINE, LINE)` | a splitter, which ends the line, and the lines that leave it |
| `LINE, LINE` | several lines from the pump |
| `[150x3, 150x2.5] siamese` | runs of hose laid side by side, called *legs*, and the appliance that they go into |
| `2 of LINE`, `[2 of LEG]` | a *count*, which stands for that many copies of a line or a leg |

Every length has to be a whole number of sections. Like steps in a row are *joined*, whether they're
hoses of one size, climbs or falls. So `100x3 100x3` becomes `200x3`.

If a layout has a mistake, the program says what it is, points to it and prints no exercise. It also
refuses a layout that works out below zero pressure, since no crew could pump it.

It exits with 1 for a layout that it refuses, 2 for wrong tables or options, and 3 if it can't write
its output. A closed pipe ends it quietly with 141.

## What's left to the instructor
- A line may climb further than its hose is long, as inside a building. So a slip such as
  `50x3 up 5000 fog150` gets a page.
- The tables give no highest pressure, so the instructor judges whether an answer is practical.
- Tables needn't end with a newline, so a file that's cut short may go unnoticed.

## The finer points
You don't need these until you use legs or counts, or a layout is refused as below zero.

### Twin lines
A line may begin with two or more legs, as in:

    [150x3, 150x2.5] standpipe up 100 wye(150x1.75 fog150, 100x1.75 tip7/8)

A leg is one or more hoses and nothing else, so write a height change along the legs after their
appliance. Each leg takes an inlet of the appliance, and an outlet of any splitter that its line
leaves. Legs can't branch, or come from different splitters.

The legs share their line's flow as if it were dealt a portion at a time, with any smaller remainder
last. Each portion goes to the leg whose unrounded friction loss would be least after taking it, or
the first such leg on a tie, so a share may be 0. Such a leg is still laid, listed and shown.

Each hose in a leg loses friction at that leg's share, rounded as usual, and the line counts the
greatest leg's loss, once. Legs have no labels and aren't branches, and a line with legs is
throttled as one, by the same amount on each leg.

### Counts
A line or a leg may begin with one count, which is a whole number from 1, a space and `of`. So these
two are the same layout:

    [2 of 300x2.5] siamese wye(2 of 150x1.75 fog150)
    [300x2.5, 300x2.5] siamese wye(150x1.75 fog150, 150x1.75 fog150)

A count copies all that's beyond its line too, which may have counts of its own. Each copy has its
own outlet, inlet, equipment and rows, and the label that it would have if it were written out.

A layout that has a count may stand for at most 1,000 parts. A part is a hose, a height change, an
appliance, a splitter or a nozzle, counted before like steps are joined. A layout with no count has
no such limit.

LAYOUT uses a count for lines or legs that are alike after joining, however they were typed. It has
to give the same exercise when it's typed back in, so there are two exceptions:
- Like lines or legs share a count only if they're next to each other. `A, B, A` stays as it is,
  since `2 of A, B` would renumber them.
- A layout that still has over 1,000 parts after joining is written out in full.

### Layouts that work out below zero
A height change happens along the hose written before it, back to the previous height change or the
start of its line. So the pressure counts at just these places:
- where each line starts, after any throttle on it
- after each height change
- just after an appliance, if no hose or legs lie between it and the previous height change in its
  line, or the line's start if there's none. Other appliances may lie between.

Those pressures come from the rounded figures that the page would print, after like steps are
joined, with the pump and the throttles set as the answer would say.

If any is below zero, the layout is refused with exit code 1, and no page. Exactly zero is allowed,
and a mistake in the shorthand is reported first. The message gives the first such place in the
first such line, in the order of STEP 1. For `400x2.5 up 300 300x2.5 down 290 fog250`, it's:

    hoselay: L1 works out below zero pressure after height change 1 (up 300 ft): -7.5 psi

Height changes and appliances are each numbered from 1 in their own line, and every appliance has a
number, whether or not the pressure counts after it. For
`100x3 up 10 standpipe 300x3 down 230 fog150`, the message is:

    hoselay: L1 works out below zero pressure after appliance 1 (standpipe): -9.6 psi

The pressure isn't checked along or after a hose or legs, or after any other appliance, since a fall
that's written later may happen along that hose. So `[2 of 600x2.5] siamese down 200 tip1-1/2` gets
a page, though its rows, taken in order, come to -20.0 psi after the siamese.

The program never raises the pump pressure to clear a crest, or throttles at a nozzle. So it refuses
a layout that a crew could only pump in one of those ways.

## What's proved, and what's tested
In short, the arithmetic behind an exercise is proved, and reading your input and printing the page
are only tested. A proof covers every case, and a test covers just the cases that it tries.

### Proved
The proofs start from the tables and the layout as they were read, and stop at figures and lists.
They hold for any tables, and for every layout that gets an answer.

**The working is right.**
- The flow in each hose is the sum of the nozzles beyond it.
- Each friction loss and height change is the formula's exact value, rounded to the nearest multiple
  of the tables' `round`.
- A splitter's or an appliance's loss counts just when the flow is over its `above`, or always if it
  has none.
- There's one branch for each nozzle, with the route to it and the loss of each line on the way. Its
  demand is the nozzle's pressure plus those losses.
- The pump pressure is the highest demand, and each branch's excess is the difference. The losses
  are the rounded ones, so in a near tie, exact figures might pick another branch.

**The settings feed every nozzle.**
- With the pump and just the listed throttles set, those losses leave every nozzle exactly its rated
  pressure.
- Each throttle is on one of the layout's lines, and lowers the pressure to what that line needs.
- The answer has a sentence for every throttle, however small. It says that a branch sets the
  pressure just when that branch has no excess.
- The pressure isn't below zero at the pump, at a throttle or at any other place where it counts.
  Elsewhere, the losses taken in order can come to below zero only if the line's next height change
  is a fall, and by no more than that fall gives back.

**The equipment fits the layout.**
- The equipment list has every item that the layout uses, once, with how many, and nothing else.
- Every hose is a whole number of sections.
- No splitter feeds more lines and legs than it has outlets, and legs go into an appliance that has
  an inlet for each.
- No diameter or name has two entries in the tables, and there's a `share` if any appliance has
  several inlets.

**Legs, joining and counts follow their rules.**
- The legs' shares add up to exactly their line's flow, and are just what dealing a portion at a
  time would give. No other way to deal those portions makes the greatest unrounded loss smaller.
- A line counts the greatest of its legs' losses, once.
- Like steps in a row are joined. That never changes how much hose of each size a line or a leg has,
  or how far a line climbs or falls. Nothing is joined to an appliance, or across one.
- A layout with a count never comes to more than 1,000 parts after joining.

One more proof is about refusals. A layout is refused as below zero just when the pressure is below
zero at a place where it counts. The line, the place and the pressure that go into the message are
those of the first such place. This leaves out a layout whose flows or losses are too large to work
out. The program checks for that as it runs, and refuses such a layout.

### Only tested
- The tables and the shorthand are read as they were meant, including which spellings are one name.
- A valid layout does get an answer, and the program doesn't crash.
- The words, labels and figures in each row and sentence are right, and each one reaches the page.
- LAYOUT has the right counts, and gives the same page when it's typed back in.
- A layout with counts gets the page that it would with its copies written out. Its limit falls at
  exactly 1,000 parts, counted before joining.
- The exit codes and the error messages are right, including how they number and name a place.
- The shares are found promptly, and too many parts are refused promptly.

The tests make up academies, each with its own units, tables and layout. They compare each refusal,
and each whole page apart from its spacing, with a separate, plain model. They also follow the
printed answer as a crew would, and check that each nozzle gets its rating.

Those academies have figures of up to 3 decimal places, splitters up to 3 deep and up to 4 legs in a
line. Figures of any size are tried on just three small layouts, which have no friction loss and no
legs. Very large layouts, and shares of billions of portions, have only fixed tests.
