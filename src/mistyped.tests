// A keeper marks a batch whose figures were mistyped, and nothing is approved by those figures.
import tasks
import server/scenarios { anonymous, kill, start }
import ./account { joined }
import ./main { play }
import ./materials
import ./people { invited }
import ./village { Village }

with scenarios

const in_use = "This batch is in use. Record the right figures as a new batch first."

// What a potter is told of the ash.
fn marks(here: Village) -> List<Int> { here.lan.send(Server.materials.mistyped(here.ash)) }

test "only a keeper marks a batch or undoes that, and its figures stay" {
  play(() => {
    here = Village.plain()
    here.deliver_ash(46)
    here.deliver_ash(40)
    stock = here.lan.send(Server.materials.list())
    for is_mistyped in [true, true, false, false] {
      marking = Server.materials.set_mistyped(here.ash, 2, is_mistyped)
      expect here.lan.send(marking) fails e and e.kind is :forbidden
      expect anonymous().send(marking) fails e and e.kind is :signed_out
      here.keeper.send(marking)
      kill()
      start([])
      expect marks(here).has(2) == is_mistyped and marks(here).size <= 1
      expect here.lan.send(Server.materials.mistyped(here.clay)) == []
      expect here.lan.send(Server.materials.list()) == stock
    }
  })
}

test "the batch in use can't be marked, nor one that isn't in the book" {
  play(() => {
    here = Village.plain()
    expect here.mark_ash(1) fails e and e.message == in_use
    here.deliver_ash(41)
    expect here.mark_ash(2) fails e and e.message == in_use
    for number in [Int.min_value(), 0, 3] {
      expect here.mark_ash(number) fails e and e.message == "There's no such batch."
    }

    expect here.keeper.send(Server.materials.set_mistyped("gold", 1, true)) fails e
      and e.kind is :not_found
    here.retire_ash()
    here.mark_ash(1)
    expect marks(here) == [1]
  })
}

test "two keepers who mark batches at once lose neither mark" {
  play(() => {
    (here, (second_keeper, _)) = (Village.plain(), invited("tam", :keeper))
    here.deliver_ash(46)
    here.deliver_ash(40)
    offices = [here, Village { ..here, keeper: second_keeper }]
    simulate(only: [], () => {
      _ = tasks.map_index(2, i => offices[i].mark_ash(i + 1))
      expect marks(here) == [1, 2]
    })
  })
}
