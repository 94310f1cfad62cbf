# Tips by Time on Duty

Shares each table's tip among the staff who were working while it was seated, with a portion for the
cooks who prepared before opening, and gives each person a statement by table. It's a library, with a
small command that drives it.

    stet build -o tmp/tips
    tmp/tips examples/sunday.json                 # everybody's statement
    tmp/tips examples/sunday.json --person Inés   # just one

```
Inés
Table  Section  Seated         Tip  Minutes  Floor  Prep  Share
1      hall     12:30-13:45  25.50       75   5.74  0.85   6.59
7      terrace  13:00-16:00  80.00      150  15.00  2.67  17.67
8      terrace  15:30-17:00  35.00       30   2.62  1.17   3.79
Total                                        23.36  4.69  28.05
```

With no file, it reads standard input. It exits with 1 if it refuses the records or the person's
name, 2 for a wrong option or a file that can't be read, and 3 if the output couldn't be written.

## How a tip is shared
1. **The cooks' portion** comes off first, to the nearest céntimo. It's divided by each person's
   preparation weight times their minutes on duty before opening. If nobody prepared, there's none.
2. **The rest is the floor's.** The meal is cut wherever the staff on duty change. Each stretch is
   worth its length, and those on duty in it divide it by their weights. Time with nobody on duty is
   left out. If that's the whole meal, and there's money to share, the day is refused.
3. **Each of the two parts is rounded once,** from exact fractions. Spare céntimos go to those who
   lost the most by rounding down, or in a tie to whoever is first in the staff list.

Somebody is on duty for a table while they're on a shift, aren't on a break, and either are assigned
to its section or have a role for all sections. Preparation needs no section.

## The day's file
[examples/sunday.json](examples/sunday.json) uses every field.

| Field | What it holds |
|-|-|
| `opening` | When the restaurant opened |
| `prep_percent` | The cooks' portion of each tip, from 0 to 100 |
| `roles` | For each role, its floor `weight`, and optionally `prep_weight` and `all_sections` |
| `sections` | The names of the sections |
| `staff` | Each person's `name` and `shifts`, and optionally `assignments` and `breaks` |
| `tables` | Each meal's table `name`, `section`, `opened`, `closed` and `tip` in soles |

Times are `HH:MM`, and go on past midnight, as in `24:30`, up to `48:00`. A record includes its first
minute and not the one at which it ends. Numbers may have two decimal places.

## The library
Build a `Day` from the types in [src/records.stet](src/records.stet), or read one with
`day_file.read_day`. Then `statements.statements(day)` gives the shares by person, and
`tips.share_tips(day)` gives them by table. [examples/handover.stet](examples/handover.stet) is a
whole program that does so.

## What's proved, and what's tested
These are proved for any `Day`, of calls that return:
- A table's shares add up to its tip exactly, and the cooks' shares to their portion. The statements
  add up to the day's tips, and each statement's lines to its total.
- A floor share goes only to somebody who was on duty for the table while it was seated, so never to
  somebody who had left. A preparation share goes only to somebody who prepared before opening.
- Splitting one shift into two adjoining records changes none of the shares that `share_tips` gives,
  nor whether it refuses the day.
- A `Day` is refused only if a table's floor part has nobody to go to, or if the tips add up to more
  céntimos than fit in 64 bits.
- The steps are each right: a meal is cut just where the weights on duty change, the points are in
  exact proportion, and rounding gives no negative share and moves none by as much as a céntimo.

These are only tested:
- That the steps together give each person the right amount, who gets a spare céntimo, and the minutes
  shown. They're compared with a slow model on generated days, and the amounts with exact fractions
  on a day of 150 staff and 1,000 tables.
- Which table each line of a statement names, reading the file, the printed text and the command.
- That no arithmetic overflows. It's also checked at run time, where it would stop the program.

The library checks at run time that a span ends after it starts, that numbers are in range, and that
one person's shifts don't overlap. The file's reader refuses those with a message.
