# Tips by Time on Duty

Shares each table's tip among the staff who were working while it was seated, with a portion for the
cooks who prepared before opening, and gives each person a statement by table. It's a library, with a
small command that drives it.

    stet build src/tips/main.stet -o tmp/tips
    tmp/tips examples/sunday.json                 # everybody's statement
    tmp/tips examples/sunday.json --person Inés   # just one

```
Inés
Table  Section  Seated         Tip  Minutes  Floor  Prep  Share
1      hall     12:30-13:45  25.50       75   5.74  0.85   6.59
7      terrace  13:00-16:00  80.00      150  15.00  2.67  17.67
8      terrace  15:30-17:00  35.00       30   2.62  1.17   3.79
Total                                        23.36  4.69  28.05
```

With no file, it reads standard input. It exits with 1 if it refuses the records or the person's
name, 2 for a wrong option or a file that can't be read, and 3 if the output couldn't be written.

## How a tip is shared
1. **The cooks' portion** comes off first, to the nearest céntimo. It's divided by each person's
   preparation weight times their minutes on duty before opening. If nobody prepared, there's none.
2. **The rest is the floor's.** The meal is cut wherever the staff on duty change. Each stretch is
   worth its length, and those on duty in it divide it by their weights. Time with nobody on duty is
   left out. If that's the whole meal, and there's money to share, the day is refused.
3. **Each of the two parts is rounded once,** from exact fractions. Spare céntimos go to those who
   lost the most by rounding down, or in a tie to whoever is first in the staff list.

Somebody is on duty for a table while they're on a shift, aren't on a break, and either are assigned
to its section or have a role for all sections. Preparation needs no section.

## The day's file
[examples/sunday.json](examples/sunday.json) uses every field.

| Field | What it holds |
|-|-|
| `opening` | When the restaurant opened |
| `prep_percent` | The cooks' portion of each tip, from 0 to 100 |
| `roles` | For each role, its floor `weight`, and optionally `prep_weight` and `all_sections` |
| `sections` | The names of the sections |
| `staff` | Each person's `name` and `shifts`, and optionally `assignments` and `breaks` |
| `tables` | Each meal's table `name`, `section`, `opened`, `closed` and `tip` in soles |

Times are `HH:MM`, and go on past midnight, as in `24:30`, up to `48:00`. A record includes its first
minute and not the one at which it ends. Numbers may have two decimal places.

## The library
In your own Stet project, run `stet add DIR lima/tips`, where DIR is this folder and `lima` is any scope
that you choose. Then import `lima/tips`, `lima/tips/statements` and so on.

Build a `Day` from the types in [records.stet](records.stet), or read one with `day_file.read_day`.
Then `statements.statements(day)` gives the shares by person, and `tips.share_tips(day)` gives them by
table. `clock` reads and writes times. [examples/handover.stet](examples/handover.stet) is a whole
program, which needs only the scope added to its imports.

## What's proved, and what's tested
These are proved of `statements`, for any `Day`:
- One table's lines, over all the statements, add up to its tip exactly. Bills that are alike in every
  field count together. The cooks' shares add up to their portion, each statement's lines to its
  total, and the statements to the day's tips.
- A statement has a line for just the tables that the person served, even with no tip, or that paid
  them for preparation. They're in the day's order, and each has what `share_tips` gives that person
  from that table.
- A floor share goes only to somebody who was on duty for the table while it was seated, so never to
  somebody who had left. A preparation share goes only to somebody who prepared before opening.
- Each floor share, and each preparation share, is less than a céntimo from what the person's time and
  weight earn of that part of the tip, and isn't negative. A line's minutes are those that they served
  the table. [src/earnings.stet](src/earnings.stet) says what's earned, a minute at a time.
- Each part's spare céntimos go to those who lost the most by rounding down, or in a tie to whoever is
  first in the staff list.
- Splitting one shift into two adjoining records changes no statement, nor whether the day is refused.
- A `Day` is refused just if a table's floor part has nobody to go to, or if the tips add up to more
  céntimos than fit in 64 bits. The reason that it gives, and any table that it names, are right.
- The call ends, and nothing in it panics or overflows.

It's also proved that no file makes the command panic or overflow as it parses the records or lays out
the text. The proofs don't cover running out of memory or stack, or how long a day takes, and they
rely on the claims of Stet's own libraries.

These are only tested:
- That a file is read as the right `Day`, and that the text shows what the statements say, including
  its own sums and `--person`. The text from generated files is compared with a slow model's.
- Which files the reader refuses, the messages and the exit codes.
- That another project can add the library and call it.

The shares are also compared with that model on generated days, and with exact fractions for 50 of
the 1,000 tables in a day with 150 staff.

The library checks at run time that a span ends after it starts, that numbers are in range, and that
one person's shifts don't overlap. The file's reader refuses those with a message.
