test "names that read the same are numbered" {
  (first, second) = each(("Élise", "élise"), ("Zoë", "Zoe\u{308}"), ("Jo Ann", "Jo  Ann"))
  expect shown_name(Both { first, second }, :first) == "{first} 1"
}

expect shown_name(Both { first: "\u{200b}", second: "Ben" }, :first) == "Player 1"

// Ways to type a name differently, which leave it the same name to someone who reads it out.
type Disguise = capitals | split_accents | wide_letters | more_spaces | hard_spaces | unseen(u8)

const unseen_marks = [
  "\u{ad}",
  "\u{200b}",
  "\u{200d}",
  "\u{200e}",
  "\u{2060}",
  "\u{3164}",
  "\u{fe0f}",
]

const different_names = [
  "Zoë", "Zoe", "Jo Ann", "JoAnn", "Élise", "Дарья", "Νίκος", "Weiß", "美 咲", "🦊",
]

fn disguised(name: Str, disguises: [Disguise]) -> Text {
  var typed: Text = name
  for disguise in disguises {
    typed = match disguise {
      :capitals => unicode.upper(typed)
      :split_accents => unicode.nfd(typed)
      :wide_letters => typed.replace("o", "\u{ff4f}")
      :more_spaces => " " + typed.replace(" ", "  ")
      :hard_spaces => typed.replace(" ", "\u{a0}")
      :unseen(pick) => "{unseen_marks[pick % 7]}{typed} {unseen_marks[pick / 7 % 7]}"
    }
  }

  typed
}

test "however they're typed, two names are numbered just when they're the same name" (
  one: [Disguise; 3],
  other: [Disguise; 3],
) {
  for first in different_names {
    for second in different_names {
      typed = Both { first: disguised(first, one), second: disguised(second, other) }
      for (player, number) in [(Player.first, " 1"), (Player.second, " 2")] {
        expect shown_name(typed, player)
          == unicode.trim(typed.of(player)) + (if first == second { number } else { "" })
      }
    }
  }
}

test "however it's typed, a name with nothing to see is replaced" (disguises: [Disguise; 3]) {
  expect shown_name(Both { first: "Ada", second: disguised("", disguises) }, :second) == "Player 2"
}
