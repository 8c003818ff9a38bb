// Labels that look alike and titles that look blank, through the whole server.
import json
import random
import sim
import sql
import tasks
import unicode
import server/db { Schema }
import server/scenarios { TestClient }
import ./database { Migrations }
import ./scene {
  add_box, add_folders, add_series, folder_list, is_refused, lines_of, publish, signed_in,
  with_server, with_server_on,
}

with scenarios

fn labels_in(client: TestClient, series_id: Int) -> List<Text> {
  listed = client.get("/series/{series_id}/boxes")
  List.filled_by(listed.int_at("items.size"), at => listed.text_at("items.{at}.label"))
}

test "invisible characters don't make another label, and are stored as they were sent" {
  with_server(() => {
    archivist = signed_in("archivist")
    add_series(archivist, boxes: 1)
    for label in ["1\u{200b}", "\u{feff}1", "1\u{ad}", "1 \u{200b}"] {
      expect is_refused(add_box(archivist, 1, label), "label_taken")
    }

    expect labels_in(archivist, 1) == ["1"]

    add_series(archivist, boxes: 0)
    expect add_box(archivist, 2, "1\u{200b}").status() == 201
    expect is_refused(add_box(archivist, 2, "1"), "label_taken")
    expect labels_in(archivist, 2) == ["1\u{200b}"]
  })
}

test "nor does another spelling of an accent or a space, but case, accents and alphabets do" {
  with_server(() => {
    archivist = signed_in("archivist")
    add_series(archivist, boxes: 0)
    distinct: List<Text> = ["\u{e9}", "A 1", "e", "a 1", "A1", "\u{410} 1"]
    for label in distinct { expect add_box(archivist, 1, label).status() == 201 }
    for label in ["e\u{301}", "A\u{a0}1", "A  1"] {
      expect is_refused(add_box(archivist, 1, label), "label_taken")
    }

    expect labels_in(archivist, 1) == distinct
  })
}

test "a Korean syllable differs from its parts, and a label loses only the space at its ends" {
  with_server(() => {
    archivist = signed_in("archivist")
    add_series(archivist, boxes: 0)
    for label in ["\u{ac00}", "\u{1100}\u{1161}", " A  1\u{a0}"] {
      expect add_box(archivist, 1, label).status() == 201
    }

    expect labels_in(archivist, 1) == ["\u{ac00}", "\u{1100}\u{1161}", "A  1"]
  })
}

test "a label or a title that looks blank is refused as a blank one is" {
  with_server(() => {
    archivist = signed_in("archivist")
    add_series(archivist, boxes: 1)
    add_folders(archivist, 1, ["x\u{200b}"])
    replies_to = ["\u{200b}", " \u{2060} ", " "].map(text => {
      titled = json.object().put("title", text).finish()
      [
        add_box(archivist, 1, text),
        archivist.post("/series", titled),
        archivist.post("/boxes/1/folders", titled),
        archivist.put("/folders/1", titled),
      ].map(reply => (reply.status(), copy reply.body))
    })

    expect replies_to[2].all(((status, _)) => status == 400)
    expect replies_to[0] == replies_to[2] and replies_to[1] == replies_to[2]
    expect archivist.get("/series").int_at("items.size") == 1
    expect labels_in(archivist, 1) == ["1"] and folder_list(archivist, 1) == "1 x\u{200b}"
  })
}

test "when two labels that look alike arrive at once, exactly one is added" (_order: sim.Seed) {
  set_time_limit(5m)
  with_server(() => {
    archivist = signed_in("archivist")
    add_series(archivist, boxes: 0)
    sent: List<Text> = ["7", "7\u{200b}"]
    replies = simulate(only: [], () => tasks.map_index(2, at => add_box(archivist, 1, sent[at])))
    added = replies.find_where(reply => reply.status() == 201) else panic("neither was added")
    expect is_refused(replies[1 - added], "label_taken")
    expect labels_in(archivist, 1) == [sent[added]]
  })
}

test "a series that was stored with such labels and titles goes on working" {
  stored: Sql = """
    insert into series (title) values (chr(8203));
    insert into box (series_id, position, label, status)
    values (1, 0, '1', 'unprocessed'), (1, 1, '1' || chr(8203), 'unprocessed');
    insert into folder (series_id, box_id, whole, suffix) values (1, 1, 1, '');
    insert into description (folder_id, title, notes) values (1, chr(8203), '')
    """
  with_server_on(Migrations.steps, [stored], () => {
    archivist = signed_in("archivist")
    expect archivist.get("/series").text_at("items.0.title") == "\u{200b}"
    expect labels_in(archivist, 1) == ["1", "1\u{200b}"]
    add_folders(archivist, 2, ["Maps"])
    expect folder_list(archivist, 1) == "1 \u{200b}" and folder_list(archivist, 2) == "2 Maps"

    for id in [1, 2] { expect publish(archivist, id).status() == 200 }
    expect lines_of(archivist.get("/series/1/folders.csv"))[1..]
      == ["1|1|\u{200b}|undated||published", "1\u{200b}|2|Maps|undated||published"]

    expect archivist.put("/folders/1", `{"title":"Deeds"}`).status() == 200
    expect add_box(archivist, 1, "2").status() == 201
    expect is_refused(add_box(archivist, 1, "1"), "label_taken")
  })
}

// What a reader sees, in a letter of its own, and the ways to type it.
const glyphs: List<(Text, List<Text>)> = [
  ("", ["\u{200b}", "\u{ad}", "\u{feff}", "\u{2060}", "\u{202e}", "\u{3164}", "\u{e0041}"]),
  (" ", [" ", "\u{a0}", "\t", "\n", "\u{2003}", "\u{3000}", " \u{200d} "]),
  ("a", ["A"]),
  ("b", ["a"]),
  ("c", ["\u{410}"]),
  ("d", ["e"]),
  ("e", ["\u{e9}", "e\u{301}", "e\u{200b}\u{301}"]),
  ("f", ["\u{1ec7}", "e\u{323}\u{302}", "e\u{302}\u{323}", "\u{1eb9}\u{302}"]),
]

// This knows how each text looks from the way it was built, and uses none of the program's code.
test "a text is refused just when it looks blank, or is a label that looks like another" (
  seed: u8,
) {
  set_time_limit(5m)
  with_server(() => {
    archivist = signed_in("archivist")
    add_series(archivist, boxes: 1)
    add_folders(archivist, 1, ["Deeds"])
    var rng = random.new(u64(seed)), shelved = Set<Text>()
    letters = [0, 1].map(_ => 2 + rng.below(glyphs.size - 2))
    for _ in 0..12 {
      var seen = "", typed = ""
      for _ in 0..=rng.below(4) {
        (look, spellings) = glyphs[[0, 1, letters[0], letters[1]][rng.below(4)]]
        seen.add(look)
        typed.add(spellings[rng.below(spellings.size)])
      }

      seen = seen.words().list().join(" ")
      reply = add_box(archivist, 1, typed)
      if seen == "" {
        expect reply.status() == 400
      } else if shelved.add(seen) {
        expect reply.text_at("label") == unicode.trim(typed)
      } else {
        expect is_refused(reply, "label_taken")
      }

      titled = json.object().put("title", typed).finish()
      for titling in [
        archivist.post("/series", titled),
        archivist.post("/boxes/1/folders", titled),
        archivist.put("/folders/1", titled),
      ] {
        expect if seen == "" { titling.status() == 400 } else { titling.text_at("title") == typed }
      }
    }
  })
}
