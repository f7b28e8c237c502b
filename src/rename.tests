// These tests rename options, and ask about the current rules and about references.
import big { Nat }
import system { FakeDisk }
import server/scenarios { read_file_bytes, run_command }
import ./fixtures { Letter }
import ./main { file_bytes, models, refused_with, with_machine, with_scooters }
import ./refusal { Refusal }
import ./selection { Selection }
import ./store { Season, Store, finish, listed_names, new_store }

test "a renamed option keeps its rules, and its old name is free" with scenarios {
  with_machine(() => {
    expect models("init battery_small battery_large motor_250w motor_750w") == ""
    given = [
      "one_of(battery_small, battery_large)",
      "one_of(motor_250w, motor_750w)",
      "motor_750w requires battery_large",
    ]

    expect models("rule '{given.join("' '")}'") == ""
    expect models("rename battery_large battery_medium") == ""
    expect models("choices --with motor_750w")
      == "battery_small no\nbattery_medium yes\nmotor_250w no\nmotor_750w yes\n"
    expect run_command("s rule 'not battery_large'")
      == refused_with("line 1, column 5: no option is named battery_large")
    expect run_command("s rename battery_medium battery_small")
      == refused_with("there's already an option named battery_small")
    expect models("declare battery_large") == ""
    expect models("order")
      == "battery_small 1\nbattery_medium 2\nmotor_250w 2\nmotor_750w 2\nbattery_large 0\n"
    expect models("count") == "6\n"
  })
}

test "every command knows a renamed option by just its new name" with scenarios {
  with_scooters(() => {
    _ = models("swap small")
    _ = models("rename small tiny")
    expect models("order") == "eu 1\ntiny 2\nbrakes 1\nlarge 2\n"
    expect models("choices --with eu") == "tiny yes\neu yes\nbrakes open\nlarge no\n"
    expect models("count --with tiny") == "4\n" and models("count --without tiny") == "1\n"
    for command in ["count --with small", "choices --without small", "swap small"] {
      expect run_command("s {command}") == refused_with("no option is named small")
    }

    _ = models("swap tiny")
    traced = models("reorder --trace")
    expect traced.contains("tiny above ") and not traced.contains("small")
    _ = models("rule 'not tiny'")
    expect models("count") == "1\n"
  })
}

test "three renames exchange two names" with scenarios {
  with_scooters(() => {
    for names in ["small spare", "large small", "spare large"] { _ = models("rename {names}") }
    expect models("choices --with eu") == "large yes\neu yes\nbrakes open\nsmall no\n"
  })
}

test "a refused rename gives the name at fault, and changes nothing" with scenarios {
  with_scooters(() => {
    before = file_bytes("s/pages")
    for new_name in ["us", "eu", "uk", "not"] {
      expect run_command("s rename us {new_name}") == refused_with("no option is named us")
    }

    for taken in ["small", "eu"] {
      expect run_command("s rename eu {taken}")
        == refused_with("there's already an option named {taken}")
    }

    for bad in ["not", "one_of", "", "a b", "a,b", "é", "-x"] {
      outcome = run_command("s rename -- eu '{bad}'")
      expect outcome.exit_code == 1 and outcome.stderr.contains("\"{bad}\" can't be a name")
      expect outcome == run_command("s declare -- '{bad}'")
    }

    for wrong in ["", "eu", "eu us uk", "eu -x"] {
      outcome = run_command("s rename {wrong}")
      expect (outcome.exit_code, outcome.stdout) == (2, "")
    }

    expect run_command("t rename eu us") == refused_with("there's no store in t")
    expect file_bytes("s/pages") == before and read_file_bytes("s/log") is none
    expect run_command("--help").stdout.contains("\n  rename OLD NEW ")
  })
}

test "a reference keeps its answers when two names are exchanged" with scenarios {
  with_scooters(() => {
    _ = models("save spring")
    questions = ["choices", "choices --with large", "count --with small", "count --without small"]
    answers = questions.map(question => models("{question} --at spring"))
    for names in ["small spare", "large small", "spare large"] {
      _ = models("rename {names}")
      expect questions.map(question => models("{question} --at spring")) == answers
    }

    expect models("count --with small") == "1\n" and answers[2] == "4\n"
  })
}

test "each reference has just the names that it was saved with" with scenarios {
  with_scooters(() => {
    for command in [
      "save spring",
      "rename large medium",
      "declare large",
      "save fall",
      "rename medium big",
      "rename large huge",
    ] {
      _ = models(command)
    }

    expect models("choices --at spring --with large") == "small no\neu no\nbrakes yes\nlarge yes\n"
    expect models("choices --at fall --with medium --without large")
      == "small no\neu no\nbrakes yes\nmedium yes\nlarge no\n"
    expect run_command("s count --at spring --with big")
      == refused_with("big was named large when that reference was saved")
    expect run_command("s choices --at fall --without big")
      == refused_with("big was named medium when that reference was saved")
    expect run_command("s count --at spring --with medium")
      == refused_with("no option is named medium")
    expect run_command("s count --at spring --with huge")
      == refused_with("huge was declared after that reference was saved")

    _ = models("restore spring")
    expect models("choices --with big") == "small no\neu no\nbrakes yes\nbig yes\nhuge open\n"
  })
}

type NamingStep =
  | rename(Letter, Letter)
  | declare(Letter)
  | save(Season)
  | restore(Season)
  | drop(Season)
  | reorder

type NamingSteps = List<NamingStep> where it.size <= 20

// The count with each letter, or none if that's refused.
fn Store.counts_by_name(edit self, reference: Text?) -> List<Nat?> {
  Letter.all.map(
    letter => some(@count(Selection { reference, having: [letter.name] })) catch Refusal(_) { none }
  )
}

// The same, for options with these names. The first three are in 3, 2 and 1 of their 4 models, and
// the rest are free.
fn expected_counts(names: [Text]) -> List<Nat?> {
  free = names.size - 3
  Letter.all.map(letter => {
    option = try names.find(letter.name)
    Nat.from_u64(u64(if option < 3 { (3 - option) << free } else { 2 << free }))
  })
}

test "names agree with plain lists, and each reference's are those it was saved with" (
  steps: NamingSteps,
) with Fs, Disk, FileInfo, FileControl = FakeDisk.new() {
  var names: List<Text> = ["a", "b", "c"], saved = Map<Season, List<Text>>()
  var engine = new_store(names)
  _ = engine.add_rules("b requires a\nc requires b")
  for step in steps {
    match step {
      :rename(from, to) => if names.find(from.name) is some(option) and not names.has(to.name) {
        engine.rename(from.name, to.name)
        names[option] = to.name
      } else {
        expect engine.rename(from.name, to.name) fails Refusal(_)
      }
      :declare(letter) => if not names.has(letter.name) {
        engine.declare([letter.name])
        names.push(letter.name)
      }
      :save(season) => if not saved.has(season) {
        engine.save(season.name)
        saved[season] = names
      }
      :restore(season) => if saved.has(season) { engine.restore(season.name) }
      :drop(season) => if saved.swap_remove(season) is not none { engine.drop(season.name) }
      :reorder => _ = engine.reorder((_, _, _) => {})
    }

    finish(engine)
    engine = store.open("store", :writing, 8)
    engine.verify()
    expect listed_names(edit engine, none) == names
    expect engine.counts_by_name(none) == expected_counts(names)
    for season, then in saved {
      expect listed_names(edit engine, season.name) == then
      expect engine.counts_by_name(season.name) == expected_counts(then)
    }
  }
}
