# Notes

## Open questions
- **Whose opening do the cooks prepare for?** The spec also speaks of a table's opening time. We take
  it to be the restaurant's, since it mentions "the morning's preparation". The manager supplies that
  time and the cooks' percentage, though the spec's list of inputs has neither.
- **What is the smallest coin?** We take it to be one céntimo, S/ 0.01, since a card can tip any
  number of those. Paying out in cash may call for S/ 0.10.
- **Does a cook who is on duty during a meal get a floor share too?** We leave that to the manager: a
  role has one weight for the floor and another for preparation, and either may be 0.
- **Who gets the tip of a table where nobody was on duty?** We refuse the day and name the table,
  since a record is probably missing and any guess would pay the wrong person.
- **Should times that look like slips be refused?** We take them as written, so they move money with
  no warning. A table opened at 01:00 for 13:00 pays the morning's staff, an opening of 01:00 leaves
  the cooks nothing, and a cook's 00:00-02:00 for 24:00-26:00 counts as preparation. Minutes of a meal
  with nobody on duty are left out, which can hide a missing handover. We could refuse a table seated
  before opening, a cooks' portion with no cooks, or a meal with a gap, but each can really happen.
- **Should ties for a spare céntimo take turns?** Whoever is first in the staff list wins at every
  table. In a trial of 100 tables, six people with the same records ended up to S/ 0.70 apart. Taking
  turns would even that out, but one table's shares would then depend on the others.
- **Has somebody who comes back later "left"?** We say no. If they leave at 15:00 and return at 16:30,
  they earn from a table seated at 15:30, for the minutes from 16:30. Read strictly, the spec would
  give them nothing from it.
- **Are names that only look alike the same person?** We take them as two if they differ by an accent,
  a doubled space or an invisible character, as "Inés" and "Ines" do. So somebody who is entered both
  ways is paid twice. We could refuse those too.
- **Who gets a bill that's opened and closed just as the last shift ends?** We look at the minute that
  begins then, so a day with a tip on such a bill is refused. We could use the minute before, which
  would also allow a bill at 48:00.

## Rules that must always hold
1. The shares add up to the tips exactly, down to the céntimo, for each table and for the day.
2. Nobody gets a floor share from a table unless they were on duty for it while it was seated. So
   nobody gets one from a table that was seated after they left for the day.
3. Splitting one shift into two adjoining records never changes anyone's share.
4. Only those who prepared before opening share the cooks' portion.
5. Nobody's share is negative, and rounding moves a floor share or a preparation share by less than
   a céntimo.

## Other rules
- In a file, a table that's opened and closed in the same minute counts as seated for that minute,
  and prints as 13:00-13:01. At 48:00, when the day has no minute left, it's refused.
- A minute counts as serving a table only if the person's floor weight is above 0.
- A table's name may appear many times, even at the same time, as with split bills.
- One person's assignments may overlap, and so may their breaks. Somebody who is assigned to two
  sections has their full weight in both.
- A break or an assignment may run past a shift, but the file is refused if one misses all of that
  person's shifts.
- The file is refused if it has an unknown field, role or section, a person or a table with a blank
  name, or two staff whose names differ only in case or in spaces at the ends. `--person` ignores
  those differences too. A `Day` that a caller builds gets none of these checks of its names.
- Somebody who served no table and wasn't paid for preparation gets an empty statement.
- The cooks' portion rounds up from half a céntimo.
