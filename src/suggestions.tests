// Plays generated histories of one request. After each step it compares the cards and the suggested
// times with a slow model, which shares no code with the server.
import calls { Seen }
import server/scenarios
import ./account { signed_in }
import ./helpers { Firm, Technician, accepting_trip, choose_password, invite_fay, open_firm }
import ./main { play }
import ./shortlist { Shortlist }
import ./requests
import ../share/clock

// When each can be at Ann's job in Mill, and their extra driving. They're in order of rank.
table Colleague | label: Str | arrives: Int | leaves: Int | extra: Int {
  fay           | "Fay"      | 650          | 720         | 5
  bo            | "Bo"       | 615          | 670         | 25
  cy            | "Cy"       | 660          | 720         | 35
}

// A lift's start and length. There are few, so that a history comes back to one.
const times: List<(Int, Int)> = [(630, 15), (630, 10), (650, 15), (660, 10), (690, 15), (600, 15)]

type TimeIndex = Int where 0 <= it < 6
type Outcome = no_answer | declines | backs_out | is_released
type Deed = move(TimeIndex) | ask(Colleague, Outcome) | fay_joins

type Story {
  firm: Firm,
  fay: Technician,
  invitation: Text?,  // Until Fay has used it.
  id: Text,
  time: (Int, Int) = (630, 15),
  noes: List<(Colleague, (Int, Int))> = [],
}

test "a time is suggested just for a colleague who could say yes to it" (deeds: [Deed; 16])
    with scenarios {
  set_time_limit(10m)
  play(() => {
    var story = start_story()
    story.check()
    for deed in deeds {
      story.act(deed)
      story.check()
    }
  })
}

fn start_story() -> Story {
  firm = open_firm()
  (fay, code) = invite_fay(firm)
  _ = firm.book(fay, firm.mill, "08:00-10:45")
  _ = firm.book(firm.bo, firm.harbor, "11:25-13:30")
  for hours in ["08:00-10:40", "12:20-13:00"] { _ = firm.book(firm.cy, firm.ridge, hours) }
  id = firm.morning(:posted, ridge: []).lift
  Story { firm, fay, invitation: code, id }
}

fn Story.shown(self) -> Shortlist { @firm.ann.client.send(Server.shortlist.show(@id)) }

fn Story.technician(self, who: Colleague) -> Technician {
  match who {
    :fay => copy @fay
    :bo => copy @firm.bo
    :cy => copy @firm.cy
  }
}

fn Story.act(edit self, deed: Deed) {
  match deed {
    :move(index) => {
      @time = times[index]
      @firm.ann.client.send(
        Server.requests.move(Seen.of(@firm.version(@id)), clock.time_of(@time.0), @time.1)
      )
    }
    :ask(who, outcome) => if @fits(who, @time.0) {
      @firm.ann.ask(@id, @technician(who))
      if @has_joined(who) and outcome is not :no_answer { @answer(who, outcome) }
    }
    :fay_joins => {
      choose_password(@invitation.take() else return)
      @fay.client = signed_in("fay")
    }
  }
}

fn Story.answer(edit self, who: Colleague, outcome: Outcome) {
  helper = @technician(who)
  if outcome is not :declines {
    shown = @shown()
    card = shown.candidates.first_where(it => it.is_asked) else never
    helper.client.send(accepting_trip(shown.request.version, card.trip))
    @noes.retain(no => no.0 != who)
  }

  if outcome is :is_released {
    @firm.ann.release(@id)
  } else {
    helper.decline(@id)
    @noes.push((who, @time))
  }
}

// ## The model

fn Story.fits(self, who: Colleague, start: Int) -> Bool {
  who.arrives <= start and start + @time.1 <= who.leaves
}

fn Story.has_joined(self, who: Colleague) -> Bool { who is not :fay or @invitation is none }

fn Story.best_at(self, start: Int) -> Colleague? {
  copy Colleague.all.first_where(who => {
    @fits(who, start) and @has_joined(who) and not @noes.any(no => no.0 == who)
  })
}

fn Story.suggestions(self) -> List<(Int, Text)> {
  to_beat = @best_at(@time.0)?.extra
  var earlier = List<(Int, Text)>(), later = List<(Int, Text)>()
  for start in 480..720 by 5 {
    best = @best_at(start) else continue
    if to_beat is some(extra) and best.extra + 5 > extra { continue }
    if start < @time.0 { earlier = [(start, best.label)] }
    if start > @time.0 and later.is_empty() { later = [(start, best.label)] }
  }

  earlier + later
}

fn Story.check(self) {
  shown = @shown()
  expect shown.suggestions.map(it => (Int(it.span.start), it.name)) == @suggestions()
  fitting = Colleague.all.filter(who => @fits(who, @time.0))
  expect shown.candidates.map(
    it => (it.name, it.trip.extra, it.has_joined, it.said_no_to_this_time)
  ) == fitting.map(who => (Text(who.label), who.extra, @has_joined(who), @noes.has((who, @time))))
}
