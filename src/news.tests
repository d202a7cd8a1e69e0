// Plays generated histories of two lifts, during which the mail relay goes down. After each step it
// compares what people are told with what the board shows.
import calls { Seen }
import server/scenarios { Checkpoint, TestClient, checkpoint, set_peer, wait }
import ../share/clock { Span }
import ./helpers {
  Firm, asking, canceling, declining, mail_to, open_firm, releasing, set_drive, tuesday,
}
import ./main { play }
import ./summary { Summary }
import ./board
import ./inbox
import ./requests

type Deed = post | move | ask_bo | ask_cy | accept | decline | release | cancel

// Deeds that were drawn one at a time would mostly be refused.
const plots: List<List<Deed>> = [
  [:ask_bo, :accept],
  [:accept],
  [:decline],
  [:decline, :ask_cy],
  [:release],
  [:release, :move, :ask_bo],
  [:cancel, :post, :ask_bo, :accept],
]

type PlotIndex = Int where 0 <= it < 7
type Delay = Int where 0 <= it <= 20
type TurnIndex = Int where 0 <= it <= 6

// `delay` is how long after its usual time the lift is posted for, or moved to.
data Turn { plot: PlotIndex, is_second_lift: Bool, is_by_dispatcher: Bool, delay: Delay }

fn Turn.site(self) -> Int {
  if @is_second_lift { 1 } else { 0 }
}

// One of Ann's jobs, and the latest request on it.
data Site { job_id: Text, usual_start: Int, request_id: Text = "" }

type Story {
  firm: Firm,
  sites: List<Site>,
  post_count: Int = 0,
  unread: Checkpoint,

  // The lifts that Bo has lost without backing out, and hasn't answered about since, by id.
  taken_from_bo: Map<Text, Summary> = Map(),

  // The loads that there's news of, which Ann has neither been mailed nor acted on since.
  owed_to_ann: Set<Text> = Set(),

  // The loads that Bo's page warns him off, and whether he has been mailed that too.
  is_bo_mailed: Map<Text, Bool> = Map(),
}

test "whatever happens to a lift, what people are told of it is true" (
  turns: [Turn; 6],
  relay_fails_at: TurnIndex,
) with scenarios {
  set_time_limit(10m)
  play(() => {
    var story = start_story()
    for i, turn in turns {
      if i == relay_fails_at { set_peer("smtp", :down) }
      for deed in plots[turn.plot] { story.step(deed, turn) }
    }

    set_peer("smtp", :ok)
    wait(15m)
    story.check()
    expect story.owed_to_ann.size == 0
    expect story.is_bo_mailed.all((_, is_mailed) => is_mailed)
  })
}

// Bo has accepted both of Ann's lifts, and can only reach the second by way of the first.
fn start_story() -> Story {
  firm = open_firm()
  set_drive(firm.dee, firm.harbor, firm.ridge, 30, 90)
  _ = firm.book(firm.bo, firm.harbor, "08:00-10:00", date: tuesday)
  sites: List<Site> = [
    Site { job_id: firm.book(firm.ann, firm.mill, "08:00-11:00", date: tuesday), usual_start: 630 },
    Site {
      job_id: firm.book(firm.ann, firm.ridge, "11:00-14:00", date: tuesday),
      usual_start: 665,
    },
  ]
  var story = Story { firm, sites, unread: checkpoint() }
  for is_second_lift in [false, true] {
    turn = Turn { plot: 0, is_second_lift, is_by_dispatcher: false, delay: 0 }
    for deed in [Deed.post, Deed.ask_bo, Deed.accept] { story.step(deed, turn) }
  }

  expect story.standing().count(it => it.stage is :covered) == 2
  story
}

// The requests that haven't been canceled.
fn Story.standing(self) -> List<Summary> { @firm.dee.send(Server.board.show(tuesday)).requests }

fn Story.step(edit self, deed: Deed, turn: Turn) {
  before = @standing()
  @act(deed, turn) catch refused {
    expect refused.kind is :invalid | :not_found
    return
  }

  (acted_on, after) = (copy @sites[turn.site()].request_id, @standing())
  is_by_ann = not turn.is_by_dispatcher and deed is not :accept | :decline
  for was in before {
    if after.any(it => it.version == was.version) { continue }
    if was.id == acted_on and is_by_ann {
      _ = @owed_to_ann.swap_remove(was.load)
    } else if was.id != acted_on or deed is :accept | :decline | :release | :cancel {
      @owed_to_ann.add(was.load)
    }

    if was.id == acted_on and deed is :accept | :decline and was.helper == "Bo" {
      _ = @taken_from_bo.swap_remove(was.id)
    } else if is_bos(was) {
      @taken_from_bo[was.id] = was
      @is_bo_mailed[was.load] = false
    }
  }

  @check()
}

fn is_bos(request: Summary) -> Bool { request.stage is :covered and request.helper == "Bo" }

fn Story.act(edit self, deed: Deed, turn: Turn) {
  at = turn.site()
  starts = clock.time_of(@sites[at].usual_start + turn.delay)
  manager = copy if turn.is_by_dispatcher { @firm.dee } else { @firm.ann.client }
  if deed is :post {
    @post_count += 1
    posting = Server.requests.post(@sites[at].job_id, "Lift {@post_count}.", starts, 10)
    @sites[at].request_id = manager.send(posting)
    return
  }

  request = copy (@standing().first_where(it => it.id == @sites[at].request_id) else never)
  (id, seen) = (request.id, request.version)
  helper = copy if request.helper == "Cy" { @firm.cy } else { @firm.bo }
  match deed {
    :post => never
    :move => manager.send(Server.requests.move(Seen.of(seen), starts, 10))
    :ask_bo => manager.send(asking(seen, @firm.bo))
    :ask_cy => manager.send(asking(seen, @firm.cy))
    :accept => helper.accept_any_trip(id)
    :decline => helper.client.send(declining(seen))
    :release => manager.send(releasing(seen))
    :cancel => manager.send(canceling(seen))
  }
}

fn Story.check(edit self) {
  (anns_mail, bos_mail) = (mail_to("ann", @unread), mail_to("bo", @unread))
  @unread = checkpoint()
  @check_ann(anns_mail)
  @check_bo(bos_mail)
}

// Each letter says where its request stands now.
fn Story.check_ann(edit self, letters: [Text]) {
  standing = @standing()
  for letter in letters {
    words: Text = match standing.first_where(it => letter.contains(it.load)) {
      some(lift) if lift.stage is :covered => "{lift.helper} is coming at {lift.span.text()}"
      some(lift) => "You still need a helper at {lift.span.text()}"
      none => "has been canceled"
    }

    expect letter.contains(words)
    @owed_to_ann.retain(load => not letter.contains(load))
  }
}

fn Story.check_bo(edit self, letters: [Text]) {
  notices = @firm.bo.client.send(Server.inbox.show()).called_off

  // Bo is never told to stay away at a time when Ann is expecting him.
  bos_lifts = @standing().filter(is_bos)
  for lift in bos_lifts {
    expect not notices.any(notice => notice.span.overlaps(lift.span))
    expect not letters.any(letter => letter.contains("no longer helping Ann at {lift.span.text()}"))
  }

  // His page tells him of every other time that's been taken from him, and of nothing else.
  off = @taken_from_bo.values().filter(lost => not bos_lifts.any(it => it.span.overlaps(lost.span)))
  expect notices.sorted_by(it => it.id[..]).map(it => (it.id, it.date, it.span, it.district))
    == off.sorted_by(it => it.id[..]).map(it => (it.id, it.date, it.span, it.district))

  @is_bo_mailed.retain((load, _) => off.any(lost => lost.load == load))
  for lost in off {
    if letters.any(letter => letter.contains("Don't go") and letter.contains(lost.load)) {
      @is_bo_mailed[lost.load] = true
    }
  }
}
