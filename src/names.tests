import json
import keys
import server/scenarios { Reply }
import server/test_db
import ./dig { director, look_of, server_keys, with_server }

with scenarios
with Keys, keys.KeyChecks = server_keys()

// The records whose names have to differ. `fields` are the others that one needs in the farmstead.
table Kind | rename_by: Str | fields: Str {
  types    | "PATCH"        | ""
  phases   | "PATCH"        | `,"first_year":1700,"last_year":1750`
  pits     | "PATCH"        | ""
  layers   | "PATCH"        | ""
  vessels  | "PUT"          | `,"pieces":[{"find_id":6,"fragments":1}]`
}

fn Kind.body(self, name: Str) -> Text { "\{\"name\":{json.quote(name)}{@fields}}" }
fn Kind.add(self, name: Str) -> Reply { director().post("/{@name}", @body(name)) }

fn Kind.rename(self, id: Int, name: Str) -> Reply {
  director().call(@rename_by, "/{@name}/{id}", @body(name))
}

// Every character of some sort that a name may have in it.
fn allowed(is_wanted: fn(Char) -> Bool) -> List<Char> {
  var chars = List<Char>()
  for code in 0..0x110000 {
    char = Char.of(u32(code)) else continue
    if is_wanted(char) and not char.is_unsafe_to_print() { chars.push(char) }
  }

  chars
}

// Between them, these have each character that doesn't show.
fn invisible_texts() -> List<Text> {
  var texts = List<Text>()
  for chunk in allowed(char => unicode.is_default_ignorable(char)).chunks(180) {
    texts.push(chunk.map(char => "{char}").join(""))
  }

  texts
}

// Other ways to write "Faïence bleue".
fn look_alikes() -> List<Text> {
  var names: List<Text> = ["FAÏENCE BLEUE", "Fai\u{308}ence bleue", "Faïence  bleue"]
  for space in allowed(char => char.is_space()) { names.push("Faïence{space}bleue") }
  for hidden in invisible_texts() { names.push("Fai{hidden}\u{308}ence bleue") }
  names + ["Faïence bleue\u{200b}", "\u{feff}Faïence bleue \u{200b}", "Faïence \u{200b} bleue"]
}

test "no record is added or renamed to look like another of its kind" {
  with_server(() => {
    dig.add_farmstead()
    kind = each(Kind.all)
    (first, second) = (dig.created_id(kind.add("Faïence bleue")), dig.created_id(kind.add("Other")))
    for name in look_alikes() {
      for reply in [kind.add(name), kind.rename(second, name)] {
        expect reply.status() == 409 and reply.text_at("error") == "That name is taken."
      }

      expect kind.rename(first, name).text_at("name") == name
    }
  })
}

test "names that look different are all accepted, and kept as they were typed" {
  with_server(() => {
    dig.add_farmstead()
    kind = each(Kind.all)
    for name in ["Faïence", "Faience", "F 12", "F12", "F1²", "F-12", "青花", "کاسه\u{200c}ها"] {
      expect kind.add(name).text_at("name") == name
    }
  })
}

test "a name has something to see" {
  for hidden in invisible_texts() {
    expect not is_name(hidden) and not is_name("{hidden} \u{200b}") and is_name("{hidden}a")
  }
}

test "no record is added with a name that doesn't show" {
  with_server(() => {
    dig.add_farmstead()
    for kind in Kind.all { expect kind.add("\u{200b}").text_at("field") == "name" }
  })
}

test "a name is taken if it matches another in capitals or in small letters" {
  with_server(() => {
    delft = dig.add_type("Delft", 1600, 1802)
    ware = dig.created_id(Kind.types.add("Weißware"))
    for name in ["WEISSWARE", "WEIẞWARE", "Weissware"] {
      expect Kind.types.add(name).status() == 409
    }

    expect Kind.types.rename(delft, "WEISSWARE").status() == 409
    expect Kind.types.rename(ware, "WEISSWARE").status() == 200

    for (name, status) in [
      ("ΟΔΟΣ", 201),
      ("οδοσ", 409),
      ("οδος", 409),
      ("kırmızı", 201),
      ("KIRMIZI", 409),
      ("İznik", 201),
      ("İZNİK", 409),
      ("Iznik", 409),
      ("Pâte", 201),
      ("Pate", 201),
    ] {
      expect Kind.types.add(name).status() == status
    }

    expect Kind.layers.add("Straße 1").status() == 201
    expect Kind.layers.add("STRASSE 1").status() == 409
  })
}

test "a taken name is refused last, and two names are traded by way of a spare one" {
  with_server(() => {
    _ = (dig.add_layer("A"), dig.add_layer("B"), dig.add_layer("C"))
    expect Kind.layers.rename(99, "B").status() == 404
    refusal = director().patch("/layers/1", `{"name":"B","pit_id":99}`)
    expect refusal.status() == 400 and refusal.text_at("field") == "pit_id"

    for (id, name) in [(1, "Spare"), (2, "A"), (1, "B"), (1, "b")] {
      expect Kind.layers.rename(id, name).status() == 200
    }

    expect dig.names_of("layers") == ["b", "A", "C"]
  })
}

// The database has to count two of these names as one just when the model does.
fn check_keys(names: [Text]) {
  rows = test_db.rows("""
    select name_key(name) from unnest({names}::text[]) with ordinality as sent (name, at) order by at
    """)

  var first_by_key = Map<Text?, Text>(), first_by_look = Map<Text, Text>()
  for at, name in names {
    expect first_by_key.get_or_insert(rows[at][0], name)
      == first_by_look.get_or_insert(look_of(name), name)
  }
}

test "every letter is the same as its capital and its small form, and as no other letter" {
  with_server(() => {
    // The database's version of Unicode may be older than Stet's.
    letters = allowed(
      char => unicode.is_upper(char) or unicode.is_lower(char) or unicode.fold_char(char) != char
    ).map(char => "{char}")
    newer = test_db.rows("""
      select letter from unnest({letters}::text[]) letter where letter collate "und-x-icu" !~ '[[:print:]]'
      """)
      .filter_map(row => row[0])
    expect newer.size < letters.size / 20

    var names = List<Text>()
    for letter in letters {
      forms: List<Text> = [
        letter,
        unicode.upper(letter),
        unicode.lower(letter),
        unicode.nfd(letter),
      ]
      names += forms.filter(form => not newer.has(form))
    }

    check_keys(names)
  })
}

test "the letters whose case is irregular are told apart rightly beside each other and with accents" {
  with_server(() => {
    // The first is empty.
    parts = " I i İ ı Į í ﬁ f s ß ẞ ſ Σ σ ς ż z \u{307} \u{301} \u{323}".split(' ').list()
    var names = List<Text>()
    for first in parts {
      for second in parts {
        for third in parts { names.push("{first}{second}{third}") }
      }
    }

    check_keys(names)
  })
}
