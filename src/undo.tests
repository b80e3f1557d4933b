// Takes back orders, by the lines that a player types.
import ./saved
import ./session { Session }
import ./typing { UndoLine, replies, reply }

const no_order = "There's no order to take back."

fn taken_back(plan: Str) -> Text { "Order taken back.\n\n{plan}" }

test "there's nothing to take back at first, and undo takes no more words" {
  said = replies(["undo", "help", "undo last"])
  expect said[0] == no_order
  expect said[1].contains("go to bed\n  undo            take back the last order\n  plan ")
  expect said[2] == "That isn't a command. Type help for the list."
}

test "the night passes under the orders that undo brought back" {
  said = replies(["ada kiowa s7", "ben otis s7 22-04", "ben lamar r6 long", "UNDO", "go", "quit"])
  expect said[3] == taken_back(said[1])
  expect said[4..] == replies(["ada kiowa s7", "ben otis s7 22-04", "go", "quit"])[2..]
}

test "an order to both crews is taken back whole, and then each order before it" {
  orders = ["ada kiowa s7 long 23-03", "ben otis s7 22-04", "both rest"]
  said = replies(orders[..] + ["undo", "undo", "undo", "undo"])
  expect said[3..]
    == [taken_back(said[1]), taken_back(said[0]), taken_back(reply(["plan"])), no_order]
}

test "looking, refused orders and orders that change nothing don't count" {
  ignored = ["scout r6", "ada o9", "ben nowhere", "ada kiowa wide", "ben rest", "plan"]
  said = replies(["ada kiowa s7"] + ignored[..] + ["undo", "undo"])
  expect said[7..] == [taken_back(reply(["plan"])), no_order]
}

test "a lens or hours alone are an order, though the plan doesn't show them" {
  said = replies(["ada long", "ada 23-03", "undo", "ada r6", "undo", "undo", "ada r6"])
  expect [2, 4, 5].all(at => said[at] == taken_back(reply(["plan"])))
  expect said[3].contains("watches R6 through the long lens, 21:00-05:00")
  expect said[6].contains("watches R6 through the wide lens, 21:00-05:00")
}

test "an order that has been taken back is gone" {
  lines = ["ada cutbank", "ben jasper", "undo", "ben rush", "undo", "undo", "undo", "go"]
  said = replies(lines, seed: 2)
  expect said[2] == taken_back(said[0]) and said[4] == taken_back(said[0])
  expect said[5..] == [taken_back(reply(["plan"], seed: 2)), no_order, reply(["go"], seed: 2)]
}

test "an order that's refused for fuel doesn't count" {
  first_day = ["ada tipton", "ben ione", "go"]
  orders = ["ada pawnee", "ben alder rest x", "ben quill", "ada kiowa", "undo", "ada lamar", "undo"]
  said = replies(first_day[..] + orders)
  expect said[6].starts_with("Tonight's drives would burn 82 L, and you have 70 L.")
  expect said[7] == taken_back(said[3]) and said[9] == taken_back(said[3])
}

test "a night that has passed can't be taken back, and nor can its orders" {
  said = replies(["ada kiowa s7", "ben otis", "go", "plan", "undo", "ada rush", "undo", "undo"])
  expect said[4] == no_order and said[6..] == [taken_back(said[3]), no_order]
}

type Lines = List<UndoLine> where it.size <= 40

// The model never types `undo`. It keeps a copy of the whole game from before each order.
test "undo gives the game in which the order was never typed" (seed: u32, lines: Lines) {
  var played = Session(seed), model = Session(seed), copies = List<Session>()
  for line in lines {
    if played.is_over() { break }
    said = played.respond(line.text).text()
    if line is not :undo | :capitals {
      before = model
      expect said == model.respond(line.text).text()
      if line is :go {
        copies.clear()
      } else if model.game.orders != before.game.orders {
        copies.push(before)
      }
    } else if copies.pop() is some(before) {
      model = before
      expect said == taken_back(model.respond("plan").text())
    } else {
      expect said == no_order
    }

    expect saved.encode(played) == saved.encode(model)
  }
}
