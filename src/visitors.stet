// What anyone can ask, with no account.
import server/backend { Now }
import ../share/channels { Channel }
import ./access
import ./advice { Advice, advise, is_sound }
import ./site_clock
import ./state { State }

// Each task's answer repeats this list, so without a limit a stranger could ask for a huge reply.
pub type RuledOut = List<Channel> where it.size <= Channel.all.size, "Name each channel only once."

export query route(db: State, now: Now, id: Text, ruled_out: RuledOut) -> Advice by anyone {
  claim succeeds == (db.tasks.row(id)?.is_published == true)
  claim if succeeds {
    any site_clock.at(asked) returned clock {
      asked == now and result.task.id == id and is_sound(result, db, ruled_out, clock)
    }
  }

  clock = site_clock.at(now)
  advise(db, id, access.published_task(db, id), ruled_out, clock)
}

export query all_routes(db: State, now: Now, ruled_out: RuledOut) -> List<Advice> by anyone {
  claim succeeds and any site_clock.at(asked) returned clock {
    asked == now and every advice in result { is_sound(advice, db, ruled_out, clock) }
  }

  claim succeeds and every id: Text {
    (db.tasks.row(id)?.is_published == true) == result.any(advice => advice.task.id == id)
  }

  clock = site_clock.at(now)
  published = access.published_tasks(db)
  found = published.map(((id, task)) => advise(db, id, task, ruled_out, clock))
  prove found.size == published.size
    and every i in 0..found.size { found[i].task.id == published[i].0 }
  found
}
