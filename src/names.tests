// Neighbors go by the name on the bucket, so a judged glaze keeps every name that it has borne.
import calls { Seen }
import server/scenarios { kill, start }
import ./account { joined }
import ./firings
import ./main { play }
import ./register
import ./village { Village }

with scenarios

const used = "That name has been used before. Choose another."

test "a judged glaze's names stay its own after it's renamed or deleted" {
  play(() => {
    here = Village.plain()
    next_door = Village { ..here, lan: joined("minh") }
    (runny, calm) = (here.add_glaze("Runny"), here.approved_glaze("Calm"))
    here.fire(runny, has_passed: false)
    here.delete(runny)
    expect next_door.lan.send(Server.register.list()).map(it => it.name) == ["Calm"]
    for _ in 0..2 {
      expect here.rename(calm, "Runny") fails e and e.message == used
      expect next_door.add_glaze("RUNNY") fails e and e.message == used
      kill()
      start([])
    }

    here.rename(calm, "Still")
    expect next_door.add_glaze("Calm") fails e and e.message == used
    here.rename(calm, "Calm")
    expect next_door.add_glaze("Still") fails e and e.message == used
  })
}

test "a name that a glaze gave up before its first verdict is free" {
  play(() => {
    here = Village.plain()
    next_door = Village { ..here, lan: joined("minh") }
    id = here.add_glaze("Trial")
    here.lan.send(Server.firings.take_back(id, Seen.of(here.hand_in(id))))
    here.rename(id, "Dawn")
    here.fire(id)
    next_door.delete(next_door.add_glaze("Trial"))
    expect here.sheet(here.add_glaze("Trial")).standing is :untested
  })
}
