# Reviews

## 2027-01-07, at 50defc7, after the ticket on counts
**No bug found.**

### What was tried
- 10,000 random layouts with counts, legs and appliances, each with its own random tables, against a
  separate model in exact fractions. All agreed. On the 5,948 that got a page, it compared LAYOUT,
  the equipment's counts, the shares, STEP 3 and ANSWER. Each of those gave the same page from its
  LAYOUT, and with its copies written out. The rest were rightly refused: 339 as below zero, 202
  with too many parts, and 3,511 for their outlets, inlets or a lone leg.
- The same layouts with two typing slips in each. None panicked.
- Counts of 0, `2.`, `1,000` and over 2^64, counts out of place, and 100 counts nested. Layouts of
  1,000 and 1,001 parts, before and after joining. Splitters 100 and 101 deep.
- Names such as `of`, `x3` and `up-1`, and names in Greek, Turkish, Hindi and Chinese.
- The largest figures, 998 legs sharing billions of portions, and tables with 2,000 entries. The
  slowest took a quarter of a second.
- Tables that were empty, doubled, cut short, piped in, reached by a link, or in other encodings and
  line endings. Output that was closed, or on a full disk.

### For the owner to decide
None of these breaks README.md or NOTES.md, but each could trouble an instructor. They use
tables/us.txt.
1. **Should the pressure count just after an appliance?**
   `100x3 up 10 standpipe 300x3 down 230 fog150` gets a page that says to pump at 22.2 psi. By its
   own rows, 15.4 psi reaches a standpipe that loses 25, which leaves -9.6 psi. Written with
   `standpipe up 10`, the layout is refused for that same -9.6 psi. The ticket on appliances asked
   for no new places, but that page can't be pumped if the standpipe is at the crest.
2. **Should a climb far longer than its hose be refused where there's no appliance?** A slip such as
   `50x3 up 5000 fog150` gets a page for 2600.9 psi, with no warning. NOTES.md allows it for the sake
   of standpipes.
3. **Should tables have to end with a newline?** Without its last two bytes, the file ends in
   `pressure 8`, and `100x3 tip1-1/2` gets 36.8 psi in place of 108.8, with no warning. Asking for
   the newline would catch that, but would refuse some sound files that were typed by hand.
4. **Are LAYOUT's two exceptions wanted?** They're the open questions in NOTES.md. The ticket says
   that like lines are written once, however they were typed. But
   `200x3 thief(150x1.75 fog150, 200x2.5 fog250, 150x1.75 fog150)` gets no count, and nor does
   `50x3 fog150` typed out 501 times. With a count, the first would be renumbered when it's typed
   back in, and the second refused.

## 2027-01-07, at 1f5e712, a second look at the same code
**No bug found.** This one looked where the review above didn't.

### What was tried
- The printed working, read as a student would. On 5,306 pages from 6,000 random layouts, each with
  its own random tables, every row of STEP 1, STEP 2 and STEP 3 was worked again in exact fractions.
  Then the ANSWER's pump and throttles were followed to each nozzle. All agreed. Figures had up to 9
  places, splitters nested up to 6 deep, lines had up to 11 legs, and an `above` was often exactly a
  nozzle's flow.
- Whether old pages have changed. Those 6,000 layouts gave the same page, apart from LAYOUT, or the
  same refusal, as a build from before counts (693f124). So did the 1,750 that a build from before
  legs (2d03d67) could read. The owner's cases pass, with the one that turns.jsonl replaces.
- The command line: layouts that start with `-20`, unquoted ones, 60,000 arguments, each way to write
  `--tables`, and bytes that aren't UTF-8. Standard error closed or full, and a limit on file size.
- What an instructor might type or paste: `1,000x3`, `100x2,5`, `2x100x3`, `-1-1/2`, typeset dashes,
  invisible spaces and a whole page. Each was refused with a caret, and none was misread.
- Tables with decimal commas, thousands separators, units after numbers, `#` inside a word, stray
  line separators, and a very coarse `round` or `share`. About 30 more odd names.
- Wide rows among many lines, and 500 lines that each look up Greek names in tables of 1,000. The
  slowest took 0.14 s.

### For the owner to decide
The four questions above are still open. There's one more, which breaks no rule.

5. **Should the tables give a highest pump pressure?** With tables/us.txt, a stray zero in
   `1000x1.75 fog250` gets a page that says to pump at 1068.8 psi, with no warning. The sum is right,
   but no crew could pump it. Such a limit would catch the slip in question 2 as well.
