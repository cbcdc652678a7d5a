// Two curators' sessions, against a model.
import server/scenarios { power_loss, start }
import ../main { outline, publish, send, token_of, with_server }

with scenarios

pub type Curator = ann | bo
type Particle = n | p
type Mass = Int where 2 <= it <= 4
type Number = Int where 2 <= it <= 10  // The model begins at edition 2, which has round numbers.
type Sigmas = Int where 0 <= it <= 2

pub type Request =
  | use(Number)
  | revise
  | measure(Particle, Mass)
  | preview(Sigmas?)
  | publish
  | discard

// Few lists of single requests would get as far as a new edition, so some come in runs.
type Action = request(Request) | start_again(Particle, Mass) | save | save_over(Sigmas)
type Actions = List<(Curator, Action)> where it.size <= 16

// The relative masses of the neutron and the proton, which are all that the requests change.
type Masses = [Int; 2]

data ModelSession {
  edition: Int,
  draft: Masses? = none,
  is_reviewed: Bool = false,
  needs_warning: Bool = false,
}

data Model { editions: Map<Int, Masses>, sessions: List<ModelSession> }

fn Model.latest(self) -> Int { @editions.size + 1 }

// Carries out a request, and returns the first two words of each line of its reply.
fn Model.respond(edit self, curator: Curator, request: Request) -> List<Text> {
  latest = @latest()
  edit session = @sessions[Int(curator)]
  base = @editions[session.edition]
  is_stale = session.edition < latest
  match (request, copy session.draft) {
    (:use(edition), none) => {
      if edition > latest { return ["ERR unknown"] }
      session.edition = edition
      ["OK edition"]
    }
    (:revise, none) => {
      if is_stale { return ["ERR stale"] }
      session.draft = base
      ["OK revising"]
    }
    (:measure(particle, mass), some(draft)) => {
      var changed = copy draft
      changed[Int(particle)] = mass
      session = ModelSession { ..session, draft: changed, is_reviewed: false }
      ["OK drafted"]
    }
    (:preview(over), some(draft)) => {
      moved = Particle.all.filter(particle => draft[Int(particle)] != base[Int(particle)])

      // Each mass has an uncertainty of 1, so its shift is its sigma figure.
      shown = moved.filter(particle => {
        (draft[Int(particle)] - base[Int(particle)]).abs() > (over else 0)
      })

      if shown == moved { session.is_reviewed = true }
      lines =
        moved.map(particle => "edited Ar_{particle}") + shown.map(particle => "moved m_{particle}")
      ["LINES {lines.size}"] + lines
    }
    (:publish, some(draft)) => {
      if not session.is_reviewed or draft == base { return ["ERR state"] }
      if replace(edit session.needs_warning, false) { return ["ERR state"] }
      if is_stale { return ["ERR stale"] }
      session = ModelSession { edition: latest + 1 }
      @editions[latest + 1] = draft
      ["OK published"]
    }
    (:discard, some(_)) => {
      session = ModelSession { edition: session.edition }
      ["OK discarded"]
    }
    (:use(_) | :revise, some(_)) => {
      session.needs_warning = true
      ["ERR state"]
    }
    else => ["ERR state"]
  }
}

pub fn Request.written(self, curator: Curator) -> Text {
  match self {
    :use(edition) => "USE {edition} SI"
    :revise => "REVISE {token_of(curator.name)}"
    :measure(particle, mass) => "MEASURE Ar_{particle} = {mass} +- 1"
    :preview(none) => "PREVIEW"
    :preview(some(sigmas)) => "PREVIEW OVER {sigmas}"
    :publish => "PUBLISH mine"
    :discard => "DISCARD"
  }
}

// This asks for the derived masses, so it also shows that they moved with the measurements.
fn expect_masses(connection: Str, masses: Masses) {
  expect send(connection, "GET m_n IN m_u\nGET m_p IN m_u")
    == "OK {masses[0]} +- 1 m_u\nOK {masses[1]} +- 1 m_u"
}

test "two curators see what a model says, and every edition is kept" (actions: Actions) {
  with_server(() => {
    _ = publish(["MEASURE Ar_n = 2 +- 1", "MEASURE Ar_p = 2 +- 1"])
    expect send("bo", "USE latest SI") == "OK edition 2 SI"
    var model = Model {
      editions: Map.of_pairs([(2, [2, 2])]),
      sessions: List.filled(2, ModelSession { edition: 2 }),
    }

    for (curator, action) in actions {
      requests: List<Request> = match action {
        :request(request) => [request]
        :start_again(particle, mass) => [
          :discard,
          :use(model.latest()),
          :revise,
          :measure(particle, mass),
        ]
        :save => [:preview(none), :publish]
        :save_over(sigmas) => [:preview(sigmas), :publish]
      }

      for request in requests {
        reply = send(curator.name, request.written(curator))
        expect outline(reply) == model.respond(curator, request)
      }

      for i, session in model.sessions {
        expect_masses(Curator.all[i].name, session.draft else model.editions[session.edition])
      }
    }

    power_loss()
    start([])
    expect send("after", "USE latest SI") == "OK edition {model.latest()} SI"
    for number, masses in model.editions {
      expect send("after", "USE {number} SI") == "OK edition {number} SI"
      expect_masses("after", masses)
    }
  })
}
