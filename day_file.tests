import ./src/helpers { waiter }

const sample = """
  \{
    "opening": "12:00",
    "prep_percent": 12.5,
    "roles": \{
      "waiter": \{ "weight": 3 },
      "cook": \{ "weight": 0.5, "prep_weight": 2, "all_sections": true }
    },
    "sections": ["terrace"],
    "staff": [
      \{
        "name": "Ana",
        "shifts": [
          \{ "role": "cook", "from": "10:00", "to": "15:00" },
          \{ "role": "waiter", "from": "15:00", "to": "24:30" }
        ],
        "assignments": [\{ "section": "terrace", "from": "16:00", "to": "25:00" }],
        "breaks": [\{ "from": "14:50", "to": "15:10" }]
      },
      \{ "name": "Beto", "shifts": [] }
    ],
    "tables": [\{ "name": "7", "opened": "13:00", "closed": "17:00", "section":"terrace", "tip": 20.10 }]
  }
  """

fn refusal(old_text: Str, new_text: Str) -> Text {
  _ = read_day(sample.replace(old_text, new_text)) catch e { return "{e}" }
  "accepted"
}

test "every record is read" {
  cook = Role { weight: 0.5, prep_weight: 2, all_sections: true }
  ana = Person {
    name: "Ana",
    shifts: [
      Shift { role: cook, during: Span { from: 600, to: 900 } },
      Shift { role: waiter, during: Span { from: 900, to: 1470 } },
    ],
    assignments: [Assignment { section: "terrace", during: Span { from: 960, to: 1500 } }],
    breaks: [Span { from: 890, to: 910 }],
  }

  expect read_day(sample) == Day {
    opening: 720,
    prep_percent: 12.5,
    staff: [ana, Person { name: "Beto", shifts: [] }],
    tables: [
      Table { name: "7", section: "terrace", seated: Span { from: 780, to: 1020 }, tip: 20.10 },
    ],
  }
}

test "a bill that's closed in the minute that it's opened lasts that minute" {
  expect read_day(sample.replace("17:00", "13:00")).tables[0].seated == Span { from: 780, to: 781 }
  expect refusal(`"13:00", "closed": "17:00"`, `"47:59", "closed": "47:59"`) == "accepted"

  // No minute begins at the day's end.
  expect refusal(`"13:00", "closed": "17:00"`, `"48:00", "closed": "48:00"`)
    .starts_with("table 7: 48:00-48:00 doesn't end")
}

test "the opening and a table's times go on past midnight" {
  expect read_day(sample.replace("12:00", "24:15")).opening == 1455
  late = sample.replace("17:00", "48:00")
  expect read_day(late).tables[0].seated == Span { from: 780, to: 2880 }
  expect read_day(late.replace("13:00", "24:10")).tables[0].seated == Span { from: 1450, to: 2880 }
}

test "an amount that's left out is refused, and isn't taken for 0" {
  expect refusal(`, "tip": 20.10`, "") == `"tables[0].tip": is needed`
  expect refusal(`"prep_percent": 12.5,`, "") == `"prep_percent": is needed`
  expect refusal(`"weight": 3`, "") == `"roles.*.weight, line 5": is needed`

  // json gives the line of whatever follows the role, which for the last one is the next line.
  expect refusal(`"weight": 0.5,`, "") == `"roles.*.weight, line 7": is needed`
}

test "a slip in the records is refused, with whose it is" {
  expect refusal("Beto", "ana ") == "ana : this name is in the staff list twice"
  expect refusal(`"role": "cook"`, `"role": "chef"`) == `Ana: the role "chef" isn't in "roles"`
  expect refusal(`: "terrace"`, `: "bar"`) == `Ana: the section "bar" isn't in "sections"`
  expect refusal(`:"terrace"`, `:"bar"`) == `table 7: the section "bar" isn't in "sections"`
  expect refusal(`"to": "15:00"`, `"to": "15:01"`) == "Ana: two shifts overlap"
  expect refusal(`"14:50", "to": "15:10"`, `"02:50", "to": "03:10"`)
    == "Ana: the break or assignment at 02:50-03:10 is outside every shift"
  expect refusal("16:00", "24:30")
    == "Ana: the break or assignment at 24:30-25:00 is outside every shift"
  expect refusal("24:30", "00:30")
    == "Ana: 15:00-00:30 doesn't end after it starts (write 24:30 for half past midnight)"
  expect refusal("17:00", "12:59").starts_with("table 7: 13:00-12:59 doesn't end")
}

test "a value that's out of range is refused, with where it is" {
  expect refusal("20.10", "-1") == `"tables[0].tip": must be at least 0`
  expect refusal("20.10", "20.105").starts_with(`"tables[0].tip": must`)
  expect refusal("12.5", "100.01") == `"prep_percent": must be 0 to 100`
  expect refusal("0.5", "-0.5") == `"roles.*.weight, line 6": must be at least 0`
  expect refusal("13:00", "1pm") == `"tables[0].opened": must be a time from 00:00 to 48:00`
  expect refusal("Beto", " ") == `"staff[1].name": can't be blank`
  expect refusal(`"7"`, `""`) == `"tables[0].name": can't be blank`
  expect refusal("breaks", "brakes")
    == `"staff[0]": line 17: the name at column 7 isn't allowed here`
}
