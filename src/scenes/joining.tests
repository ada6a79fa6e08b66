// Joining a troupe under a new name, and leaving it.
import tasks
import server/scenarios { close, write_bytes }
import ./answers
import ./helpers { join, receive, start_with_di_in_line, with_server }

test "friends hear who joins and leaves their own troupe" with scenarios {
  with_server(() => {
    expect join("red", "ann") == "* ann joined. The troupe is ann.\n"
    expect join("gold", "zed") == "* zed joined. The troupe is zed.\n"
    expect join("red", "bob") == "* bob joined. The troupe is ann, bob.\n"
    expect receive("ann") == "* bob joined. The troupe is ann, bob.\n"
    close("ann")
    expect receive("bob") == "* ann left. The troupe is bob.\n"
    expect receive("zed") == ""
    expect write_bytes("bob", "quit\n", 1s).is_closed()
  })
}

test "of nine who join at once, eight get in" with scenarios {
  with_server(() => {
    replies = simulate(only: [], () => tasks.map_index(9, i => join("red", "p{i}")))
    expect replies.count(reply => reply == answers.troupe_full) == 1
    expect replies.count(reply => reply.contains(" joined.")) == 8
  })
}

test "when a friend joins the line, each of those in it is told who is ahead" with scenarios {
  with_server(() => {
    start_with_di_in_line()
    _ = join("red", "eve") + receive("ann") + receive("di")
    news = "* fay joined. The troupe is ann, bob, cy, di, eve, fay.\n"
    expect join("red", "fay") == "{news}* You're in line for a place, behind di, eve.\n"
    expect receive("eve") == "{news}* You're in line for a place, behind di.\n"
    expect receive("di") == news + answers.first_in_line
    expect receive("ann") == news
  })
}
