// Compares the invitations with a list on paper, while directors come and go.
import tasks
import server/scenarios { anonymous, kill, start, TestClient }
import ./helpers { accepts, id_of, invited, invited_with_id, link_for, signed_in, team_names }
import ./main { play }
import ./roles { Role }
import ./reset
import ./people

// Dana is the first director, who stays one. She removes the other two, and brings them back.
type Sender = eve | fay | dana
type Peer = eve | fay
type Guest = zed | yul

type Step =
  | invite(Sender, Guest, Role)
  | accept(Guest)
  | delete(Guest)
  | set_role(Peer, Role)
  | set_disabled(Peer, Bool)
  | crash

type Steps = List<Step> where it.size <= 12

data Paper {
  planners: Set<Text> = Set(),
  disabled: Set<Text> = Set(),
  pending: Map<Guest, Text> = Map(),      // Who sent each invitation that's still good.
  links: Map<Guest, List<Text>> = Map(),  // All that were ever mailed, oldest first.
  joined: Set<Guest> = Set(),
}

fn Paper.directs(self, name: Str) -> Bool { not @planners.has(name) and not @disabled.has(name) }

test "a link works only if whoever last sent it has been a director ever since" (steps: Steps)
    with scenarios {
  set_time_limit(5m)
  play(() => {
    dana = signed_in("admin")
    for peer in Peer.all { _ = invited(peer.name, :director) }

    // With these out from the start, most runs remove someone who has an invitation.
    var paper = Paper {}
    opening: List<Step> = [:invite(:eve, :zed, :director), :invite(:fay, :yul, :planner)]
    for step in opening + steps + Guest.all.map(guest => Step.accept(guest)) {
      take_step(dana, step, edit paper)
      for peer in Peer.all {
        if not paper.directs(peer.name) { paper.pending.retain((_, sender) => sender != peer.name) }
      }

      listed = team_names(dana)
      for guest in Guest.all {
        expect listed.has(guest.name) == (paper.pending.has(guest) or paper.joined.has(guest))
      }
    }
  })
}

fn take_step(dana: TestClient, step: Step, edit paper: Paper) {
  match step {
    :invite(sender, guest, role) => if paper.directs(sender.name) and not paper.joined.has(guest) {
      director = if sender is :dana { copy dana } else { signed_in(sender.name) }
      paper.links.get_or_insert(guest, []).push(link_for(director, guest.name, role))
      paper.pending[guest] = sender.name
    }
    :accept(guest) => {
      links = paper.links.get(guest) else return
      is_good = paper.pending.swap_remove(guest) is not none
      for i, code in links { expect accepts(code) == (is_good and i == links.size - 1) }
      if is_good { paper.joined.add(guest) }
    }
    :delete(guest) => if paper.pending.swap_remove(guest) is not none {
      dana.send(Server.people.withdraw(id_of(dana, guest.name)))
    }
    :set_role(peer, role) => {
      _ = dana.send(Server.people.set_role(id_of(dana, peer.name), role))
      mark(edit paper.planners, peer.name, role is :planner)
    }
    :set_disabled(peer, is_disabled) => {
      _ = dana.send(Server.people.set_disabled(id_of(dana, peer.name), is_disabled))
      mark(edit paper.disabled, peer.name, is_disabled)
    }
    :crash => {
      kill()
      start([])
    }
  }
}

fn mark(edit names: Set<Text>, name: Str, is_marked: Bool) {
  if is_marked { names.add(name) } else { names.swap_remove(name) }
}

test "an invitation that's sent, or accepted, just as its sender is removed isn't left behind"
    with scenarios {
  play(() => {
    (dana, (eve, eve_id)) = (signed_in("admin"), invited_with_id("eve", :director))
    zeds = link_for(eve, "zed", :director)
    removal = if each(true, false) {
      Server.people.set_disabled(eve_id, true)
    } else {
      Server.people.set_role(eve_id, :planner)
    }

    simulate(only: [], () => {
      statuses = tasks.map_index(3, turn => match turn {
        0 => anonymous().post_call(Server.reset.set_password(zeds, "a-password")).status()
        1 => eve.post_call(Server.people.invite("yul", "yul@example.com", :director)).status()
        else => dana.post_call(removal).status()
      })

      expect statuses[2] == 200
      expect not dana.send(Server.people.list()).any(person => person.is_invited)
      expect team_names(dana).has("zed") == (statuses[0] == 200)
    })
  })
}
