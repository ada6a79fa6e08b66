// Proves when `say` is refused, and who gets its words. Nothing calls this code.
part of troupe

// A friend could put any secret into words, so none get through in a parade. At any other time they
// reach each friend once, under the speaker's name. Either way, the troupe is left as it was.
pub fn say_only_works_between_parades(
  edit troupe: Troupe,
  name: Text,
  words: Text,
  seed: Int,
) -> List<Notice> fails Refusal {
  claim identical(troupe, old troupe)
  claim if troupe.parade is none { succeeds } else { fails Refusal.not_over }
  claim if succeeds {
    result.size == troupe.lineup.friends.size and every i, friend in troupe.lineup.friends {
      result[i].to == friend.name and result[i].text == "* {name} says: {words}\n"
    }
  }

  troupe.act(name, :say(words), seed)
}
