// The cloth that holds the dancers together. A body lists their squares, from head to tail.
import ./grid { Spot }

pub const reach = 2  // how many steps apart neighbors may be

// These two are only for claims. They're worded apart from the code, so that one slip can't be in
// both.
pub spec fn is_within_reach(a: Spot, b: Spot) -> Bool { (a.x - b.x).abs() + (a.y - b.y).abs() <= 2 }

pub spec fn is_whole(body: [Spot]) -> Bool {
  (every i in 1..body.size { is_within_reach(body[i - 1], body[i]) })
    and (every i in 0..body.size {
      every j in 0..i { body[i] != body[j] }
    })
}

// Whether the dancers at places i and j can't stand at a and b.
spec fn cannot_stand(i: Int, a: Spot, j: Int, b: Spot) -> Bool {
  i != j and (a == b or ((i - j).abs() == 1 and not is_within_reach(a, b)))
}

// Whether each step was taken, or else canceled because of where someone else stepped or ended up.
pub spec fn cancels_only_clashes(wanted: [Spot], ended: [Spot]) -> Bool {
  opaque
  ended.size == wanted.size and every i in 0..wanted.size {
    ended[i] == wanted[i] or any j in 0..wanted.size {
      cannot_stand(i, wanted[i], j, wanted[j]) or cannot_stand(i, wanted[i], j, ended[j])
    }
  }
}

// Whether all those who wanted the same square ended where they stood.
pub spec fn leaves_contested_squares(stood: [Spot], wanted: [Spot], ended: [Spot]) -> Bool {
  opaque
  stood.size == wanted.size and ended.size == wanted.size and every i in 0..wanted.size {
    if any j in 0..wanted.size { i != j and wanted[i] == wanted[j] } { ended[i] == stood[i] }
  }
}

// Returns where the dancers end up, when each tries to get to the square that it wants. All steps
// that clash are canceled at once, so nobody has priority. That can make others clash in turn.
pub fn settle(body: [Spot], wanted: [Spot]) -> List<Spot> {
  require wanted.size == body.size
  proved require is_whole(body)
  claim terminates
  claim result.size == body.size and is_whole(result)
  claim every i in 0..body.size { result[i] == wanted[i] or result[i] == body[i] }
  claim if is_whole(wanted) { result == wanted }

  // Steps that would stretch the cloth too far are canceled together.
  claim every i in 1..body.size {
    if not is_within_reach(wanted[i - 1], wanted[i]) {
      result[i - 1] == body[i - 1] and result[i] == body[i]
    }
  }

  claim cancels_only_clashes(wanted, result)
  claim leaves_contested_squares(body, wanted, result)

  var spots = copy wanted
  loop {
    decreases moved_count(body, spots, body.size)
    invariant every i in 0..body.size { spots[i] == wanted[i] or spots[i] == body[i] }
    invariant spots == wanted or leaves_contested_squares(body, wanted, spots)
    invariant spots == wanted or every i in 1..body.size {
      is_within_reach(wanted[i - 1], wanted[i])
        or (spots[i - 1] == body[i - 1] and spots[i] == body[i])
    }

    invariant every i in 0..body.size {
      spots[i] == wanted[i] or any j in 0..body.size {
        cannot_stand(i, wanted[i], j, wanted[j])
          or (spots[j] == body[j] and cannot_stand(i, wanted[i], j, body[j]))
      }
    }

    next = List.filled_by(body.size, i => if clashes(spots, i) { body[i] } else { spots[i] })
    if next == spots { return spots }
    proof canceling_moves_fewer(body, spots, next, body.size)
    spots = next
  }
}

// How many of the first n dancers aren't where they stood.
spec fn moved_count(body: [Spot], spots: [Spot], n: Int) -> Int {
  claim result >= 0

  if n <= 0 {
    0
  } else {
    moved_count(body, spots, n - 1) + Int(spots.get(n - 1) != body.get(n - 1))
  }
}

proof fn canceling_moves_fewer(body: [Spot], spots: [Spot], next: [Spot], n: Int) {
  require 0 <= n <= body.size, spots.size == body.size, next.size == body.size
  require every i in 0..body.size { next[i] == spots[i] or next[i] == body[i] }
  claim moved_count(body, next, n) <= moved_count(body, spots, n)
  claim if any i in 0..n { next[i] != spots[i] } {
    moved_count(body, next, n) < moved_count(body, spots, n)
  }

  if n > 0 { canceling_moves_fewer(body, spots, next, n - 1) }
}

fn clashes(spots: [Spot], place: Int) -> Bool {
  require 0 <= place < spots.size
  claim result == any j in 0..spots.size { cannot_stand(place, spots[place], j, spots[j]) }

  for other, spot in spots {
    if other == place { continue }
    if spot == spots[place] { return true }
    if (other - place).abs() == 1 and spot.distance(spots[place]) > reach { return true }
  }

  false
}
