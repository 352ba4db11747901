// Two names are the same exactly when they read the same, however each was typed.
import calls { CallError }
import random
import unicode
import server/scenarios
import ./helpers {
  Team, add_application, add_backup, add_database, add_tested, backup_in_full, february, invite,
  pick, retire,
}
import ./main { play }

with scenarios

// No two of these read the same.
const readings: List<List<Text>> = [["dépôt", "nas"], ["dépôtnas"], ["depot", "nas"]]

const gaps: List<Text> = [" ", "  ", "\t", "\u{a0}", " \u{200e} "]
const unseen: List<Text> = ["", "\u{200b}", "\u{ad}"]

fn typed(words: [Text], edit rng: random.Rng) -> Text {
  var text = if rng.below(2) == 0 { pick(gaps, edit rng) } else { "" }
  for i, word in words {
    if i > 0 { text.add(pick(gaps, edit rng)) }
    text.add(pick([word, unicode.upper(word), unicode.nfd(word)], edit rng))
    text.add(pick(unseen, edit rng))
  }

  text
}

fn is_refused<T>(call: fn() -> T fails CallError) -> Bool {
  _ = call() catch e {
    expect e.kind is :invalid
    return true
  }

  false
}

test "what reads the same is the same database, application, place or person" (seed: u32) {
  set_time_limit(2m)
  play(() => {
    Team { lena, ann, bo, assays, .. } = Team()
    var rng = random.new(seed)
    for round in 0..24 {
      (one, other) = (rng.below(readings.size), rng.below(readings.size))
      number: List<Text> = ["{round}"]
      first = typed(readings[one] + number, edit rng)
      second = typed(readings[other] + number, edit rng)
      is_same = one == other

      _ = (add_database(lena, first), add_application(lena, first, [assays]))
      expect is_refused(() => add_database(lena, second)) == is_same
      expect is_refused(() => add_application(lena, second, [assays])) == is_same

      _ = invite(lena, first, address: "first-{round}@example.com")
      expect is_refused(() => invite(lena, second, address: "second-{round}@example.com"))
        == is_same

      _ = add_backup(ann, assays, february(24), first)
      expect is_refused(() => add_backup(bo, assays, february(24), second)) == is_same

      retire(ann, add_tested(ann, assays, 25, :failed, first))
      afresh = backup_in_full(bo, add_backup(ann, assays, february(25), second)).backup
      expect afresh.standing == if is_same { :failed } else { :untested }
    }
  })
}
