// Saving and deleting recipes, through crashes, disk faults and callers who act at once.
import tasks
import server/scenarios { power_loss, set_disk_fault, start, write_bytes }
import ../main { with_server }
import ./caller { ambiguous_day, hang_up, last_line, send }

with scenarios

fn recipe_of_days(order: Str) -> Text {
  "SEPARATOR comma\nCOLUMN 1 \"day\" {order}\nCOLUMN 2 \"note\" unknown\nOK recipe days\n"
}

test "a confirmed recipe survives a power failure, until it's deleted" {
  with_server(() => {
    _ = send("ann", "{ambiguous_day}ANSWER 1 mdy\n")
    expect send("bo", "RECIPE days\n").starts_with("ERR no-recipe ")
    expect last_line(send("ann", "CONFIRM\n")) == "OK loaded 1, rejected 0, saved recipe days"

    power_loss()
    start([])
    expect send("cy", "RECIPES\n") == "NAME days\nOK 1 saved\n"
    expect send("cy", "RECIPE days\n") == recipe_of_days("mdy")
    expect send("cy", "{ambiguous_day}CONFIRM\n")
      .contains(`RECORD 2 {"day":"2026-03-04","note":null}`)
    expect send("cy", "DELETE days\n") == "OK deleted days\n"
    expect send("cy", "DELETE days\n").starts_with("ERR no-recipe ")
  })
}

test "a recipe that's questioned only changes once the new answers are confirmed" {
  with_server(() => {
    _ = send("ann", "{ambiguous_day}ANSWER 1 mdy\nCONFIRM\n")
    expect last_line(send("ann", "IMPORT days\nday;note\n13/04/2026;\n.\n"))
      == "ASK recipe keep forget"
    expect send("ann", "CONFIRM\n").starts_with("ERR unanswered ")
    expect last_line(send("ann", "ANSWER recipe forget\n")).starts_with("OK ready")
    expect send("bo", "RECIPE days\n") == recipe_of_days("mdy")

    expect send("ann", "CONFIRM\n").starts_with("RECORD 2 ")
    expect send("bo", "RECIPE days\n") == recipe_of_days("dmy").replace("comma", "semicolon")
  })
}

test "if the recipe can't be saved, no record is sent, and CONFIRM can be tried again" {
  with_server(() => {
    _ = send("ann", "{ambiguous_day}ANSWER 1 dmy\n")
    set_disk_fault(:full)
    expect send("ann", "CONFIRM\n").starts_with("ERR storage ")
    set_disk_fault(:ok)
    expect send("ann", "CONFIRM\n").starts_with("RECORD 2 ")
  })
}

test "whatever fails, a recipe is saved whole or not at all, and is kept if a record was sent" {
  with_server(() => {
    _ = send("ann", "{ambiguous_day}ANSWER 1 dmy\n")
    reply = simulate(() => send("ann", "CONFIRM\n"))

    recipe = send("bo", "RECIPE days\n")
    was_dropped = recipe.starts_with("ERR no-recipe ")
    expect recipe == recipe_of_days("dmy") or (was_dropped and not reply.contains("RECORD"))
  })
}

test "of two callers who confirm different answers at once, one is saved and the other is told" {
  with_server(() => {
    answers: List<Text> = ["dmy", "mdy"]
    for order in answers { _ = send(order, "{ambiguous_day}ANSWER 1 {order}\n") }
    replies = simulate(only: [], () => tasks.map(answers, order => send(order, "CONFIRM\n")))

    winner = replies.find_where(reply => reply.starts_with("RECORD ")) else panic("nobody won")
    expect replies[1 - winner].starts_with("ERR conflict ")
    expect send("cy", "RECIPE days\n") == recipe_of_days(answers[winner])
  })
}

test "a recipe that's deleted during an import doesn't come back, until its table is sent again" {
  with_server(() => {
    _ = send("ann", "{ambiguous_day}ANSWER 1 dmy\nCONFIRM\n")
    expect last_line(send("ann", ambiguous_day)).starts_with("OK ready")
    expect send("bo", "DELETE days\n") == "OK deleted days\n"

    expect send("ann", "CONFIRM\n")
      == "ERR conflict Somebody has changed this recipe. Send the table again.\n"
    expect send("bo", "RECIPES\n") == "OK 0 saved\n"
    expect last_line(send("ann", ambiguous_day)) == "ASK 1 dmy mdy text"
  })
}

test "a recipe that's deleted while another caller confirms it ends up deleted" {
  with_server(() => {
    _ = send("ann", "{ambiguous_day}ANSWER 1 dmy\nCONFIRM\n{ambiguous_day}ANSWER 1 mdy\n")
    (confirmed, deleted) = simulate(only: [], () => {
      tasks.all(() => send("ann", "CONFIRM\n"), () => send("bo", "DELETE days\n"))
    })

    expect confirmed.starts_with("RECORD 2 ") or confirmed.starts_with("ERR conflict ")
    expect deleted == "OK deleted days\n"
    expect send("cy", "RECIPES\n") == "OK 0 saved\n"
  })
}

test "a caller who confirms what another is still saving gets no record until it's on disk" {
  with_server(() => {
    for caller in ["ann", "bo"] { _ = send(caller, "{ambiguous_day}ANSWER 1 dmy\n") }
    set_disk_fault(:slow(2s))
    for caller in ["ann", "bo"] {
      expect write_bytes(caller, "CONFIRM\n", 200ms).bytes().is_empty()
    }

    expect send("bo", "").starts_with("RECORD 2 ")
    power_loss()
    set_disk_fault(:ok)
    start([])
    expect send("cy", "RECIPE days\n") == recipe_of_days("dmy")
  })
}

test "callers who confirm the same answers at once all succeed" {
  with_server(() => {
    replies = simulate(only: [], () => tasks.map_index(3, i => {
      send("caller-{i}", "{ambiguous_day}ANSWER 1 dmy\nCONFIRM\n")
    }))

    for reply in replies {
      expect last_line(reply) == "OK loaded 1, rejected 0, saved recipe days"
    }
  })
}

// ## Against a plain model

type Caller = ann | bo

type Order = dmy | mdy

type Action =
  | begin(Caller)
  | answer(Caller, Order)
  | confirm(Caller)
  | delete
  | hang_up(Caller)
  | crash

type Actions = List<Action> where it.size <= 16

// `seen` is the order that was saved when the table arrived.
data ModelImport { seen: Order?, order: Order? }

test "a recipe only changes when it's deleted, or confirmed by a caller who saw it" (
  first: Order?,
  actions: Actions,
) {
  with_server(() => {
    var saved = first, open = Map<Caller, ModelImport>()
    if first is some(order) {
      _ = send("cy", "{ambiguous_day}ANSWER 1 {order.name}\nCONFIRM\n")
    }

    for action in [Action.begin(:ann), :begin(:bo)] + actions {
      match action {
        :begin(caller) => {
          reply = last_line(send(caller.name, ambiguous_day))
          expect reply.starts_with(if saved is none { "ASK 1 " } else { "OK ready" })
          open[caller] = ModelImport { seen: saved, order: saved }
        }
        :answer(caller, order) => {
          _ = send(caller.name, "ANSWER 1 {order.name}\n")
          if edit open.get(caller) is some(begun) { begun.order = order }
        }
        :confirm(caller) => {
          reply = send(caller.name, "CONFIRM\n")
          match open.get(caller) {
            none => expect reply.starts_with("ERR no-import ")
            some(ModelImport { order: none, .. }) => expect reply.starts_with("ERR unanswered ")
            some(begun) if saved != begun.seen and saved != begun.order =>
              expect reply.starts_with("ERR conflict ")
            some(begun) => {
              day = if begun.order == :dmy { "2026-04-03" } else { "2026-03-04" }
              expect reply.starts_with("RECORD 2 \{\"day\":\"{day}\",")
              saved = begun.order
              open.swap_remove(caller)
            }
          }
        }
        :delete => {
          reply = send("cy", "DELETE days\n")
          expect reply.starts_with(if saved is none { "ERR no-recipe " } else { "OK deleted" })
          saved = none
        }
        :hang_up(caller) => {
          hang_up(caller.name)
          open.swap_remove(caller)
        }
        :crash => {
          power_loss()
          start([])
          for name in ["ann", "bo", "cy"] { hang_up(name) }
          open.clear()
        }
      }

      shown = send("cy", "RECIPE days\n")
      if saved is some(order) {
        expect shown == recipe_of_days(order.name)
      } else {
        expect shown.starts_with("ERR no-recipe ")
      }
    }
  })
}
