# Notes

## Open questions
- **Whose opening do the cooks prepare for?** The spec also speaks of a table's opening time. We take
  it to be the restaurant's, since it mentions "the morning's preparation". The manager supplies that
  time and the cooks' percentage, though the spec's list of inputs has neither.
- **What is the smallest coin?** We take it to be one céntimo, S/ 0.01, since a card can tip any
  number of those. Paying out in cash may call for S/ 0.10.
- **Does a cook who is on duty during a meal get a floor share too?** We leave that to the manager: a
  role has one weight for the floor and another for preparation, and either may be 0.
- **Who gets the tip of a table where nobody was on duty?** We refuse the day and name the table,
  since a record is probably missing and any guess would pay the wrong person.

## Rules that must always hold
1. The shares add up to the tips exactly, down to the céntimo, for each table and for the day.
2. Nobody gets a floor share from a table unless they were on duty for it while it was seated. So
   nobody gets one from a table that was seated after they left.
3. Splitting one shift into two adjoining records never changes anyone's share.
4. Only those who prepared before opening share the cooks' portion.
5. Nobody's share is negative, and rounding moves a floor share or a preparation share by less than
   a céntimo.

## Other rules
- A table that's opened and closed in the same minute counts as seated for that minute. At 48:00,
  when the day has no minute left, it's refused.
- A minute counts as serving a table only if the person's floor weight is above 0.
- A table's name may appear many times, even at the same time, as with split bills.
- One person's assignments may overlap, and so may their breaks. Somebody who is assigned to two
  sections has their full weight in both.
- A break or an assignment may run past a shift, but the file is refused if one misses all of that
  person's shifts.
- The file is refused if it has an unknown field, role or section, a person or a table with a blank
  name, or two staff whose names differ only in case or in spaces at the ends. `--person` ignores
  those differences too.
- Somebody who served no table and wasn't paid for preparation gets an empty statement.
- The cooks' portion rounds up from half a céntimo.
