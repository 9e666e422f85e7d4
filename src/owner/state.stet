// What the owner holds, and how it handles each request.
part of owner

pub data State {
  config: Config,
  exchange: Exchange,
  saver: Saver,
  drops: DropLog = DropLog.new(),
  pacer: Pacer = Pacer.new(),
}

pub fn State.new(config: Config, take routes: Routes, take saver: Saver) -> State {
  claim result.exchange.id == config.id and identical(result.exchange.routes, old routes)
  claim identical(result.saver, old saver)

  // What an earlier run accepted and saved can't be accepted or sent again, and nor can an
  // announcement that one of its withdrawals would have refused.
  claim every earlier: Exchange {
    if (old saver).has_saved(earlier) {
      every originator, known in earlier.caches {
        every source: Source {
          result.exchange.entry(originator, source) is none
            and result.exchange.latest(originator, source) >= known.latest(source)
        }
      }
    }
  }

  // The limit on another originator's numbers carries on from the one that was saved.
  claim every originator: RpId {
    originator == config.id
      or result.exchange.highest(originator) == ((old saver).on_disk.get(originator) else 0)
  }

  // Our own numbers also start above the date in microseconds, so that peers still accept them if
  // the data folder has been lost.
  var used = copy saver.on_disk
  used[config.id] = max(used.get(config.id) else 0, Clock.now().micros())
  State {
    config,
    exchange: Exchange.new(config.id, config.hold_seconds * 1000, routes, used),
    saver,
  }
}

pub fn State.handle(edit self, take request: Request) -> Reply {
  claim before State.handle_at(_, _, now) { last Clock.monotonic returned time and time == now }

  @handle_at(request, Clock.monotonic())
}

// rules.stet spells out these claims, in the same order.
fn State.handle_at(edit self, take request: Request, now: MonotonicTime) -> Reply {
  spec handling = Handling { before: old self, request: old request, now, reply: result }

  claim handling.has_its_kind_of_reply()
  claim handling.is_carried_out()

  // Rules 1 to 3: the next hop, withdrawals and hold times.
  claim handling.follows_reloads(self)
  claim handling.heeds_only_next_hops(self)
  claim handling.keeps_old_updates_old(self)
  claim handling.gives_just_the_hold_time(self)

  // Rules 4 and 7: forwarding.
  claim handling.forwards_what_is_accepted()
  claim handling.forwards_nothing_else()
  claim handling.lets_nothing_go_twice(self)
  claim handling.catches_up_a_new_session(self)

  // Rule 5: drops.
  claim handling.accounts_for_each_line(self)

  // Rule 8: numbers that are too high. A line is judged by the date when it's handled.
  claim before Exchange.receive(date: date) { last Clock.now returned time and time == date }
  claim handling.raises_numbers_by_a_day_at_most(self)
  claim handling.only_records_what_is_too_high(self)

  // Rules 9 and 11: rounds and requests.
  claim before Exchange.round(_, time) { time == now and not (old self).is_too_soon_for_round(now) }
  claim handling.paces_rounds(self)
  claim handling.forgets_no_request(self)
  claim handling.multiplies_no_request(self)

  // Rule 12: CLEAR.
  claim handling.clears_just_that_originator(self)

  // Rule 13: saving.
  claim handling.keeps_track_of_saves(self)
  claim before Saver.end_save(_, changes, failure, time) {
    identical(old request, :end_save(changes, failure)) and time == now
  }

  // Rule 14: listings.
  claim handling.lists_without_changing(self)
  claim handling.lists_what_is_held(self)

  match take request {
    :command(command) => :answer(@run_command(command, now))
    :list(query) => :listing(Frozen.of(@listing(query, now)))
    :set_routes(routes) => :outgoing(@set_routes(routes))
    :connect(peer) => :catch_up(@connect(peer, now))
    :disconnect(peer) => {
      @exchange.disconnect(peer)
      :done
    }
    :receive(peer, line) => :outgoing(@receive(peer, line, now))
    :drop_long_line(peer) => {
      @drops.record(Clock.now(), peer, :malformed, "(a line that was too long)")
      :done
    }
    :tick => :outgoing(@tick(now))
    :count_entries_added => :entries_added(@exchange.entries_added())
    :begin_save => :unsaved(@saver.unsaved(@exchange, now))
    :end_save(changes, failure) => {
      @saver.end_save(changes, failure, now)
      :done
    }
  }
}

fn State.set_routes(edit self, take routes: Routes) -> Outgoing {
  asks = solicits.for_reload(@exchange.id, @exchange.routes, routes, @exchange.connected)
  @exchange.set_routes(routes)
  Outgoing { solicits: asks }
}

fn State.connect(edit self, peer: RpId, now: MonotonicTime) -> Text {
  var lines = updates.lines(@exchange.connect(peer, now))
  lines.add(solicits.lines(solicits.for_session(@exchange.id, @exchange.routes, peer)))
  lines
}

fn State.receive(edit self, peer: RpId, line: Str, now: MonotonicTime) -> Outgoing {
  date = Clock.now()
  {
    if updates.parse(line) is some(update) {
      return Outgoing { forwards: [@exchange.receive(peer, update, now, date)] }
    }

    solicit = solicits.parse(line) else fail Reason.malformed
    if solicit.originator == @exchange.id { return @request_round(now) }
    onward = solicits.pass_on(solicit, peer, @exchange.routes, @exchange.connected)
    return Outgoing { solicits: [onward] }
  } catch reason {
    @drops.record(date, peer, reason, @config.without_secrets(line))
  }

  Outgoing {}
}

// Begins a round now, or else asks for the tick that will.
fn State.request_round(edit self, now: MonotonicTime) -> Outgoing {
  forwards: List<Forward> = if @pacer.request(now) { @exchange.round(now) } else { [] }
  Outgoing { forwards, tick_by: @pacer.due }
}

fn State.tick(edit self, now: MonotonicTime) -> Outgoing {
  @exchange.forget_ended(now)
  forwards = if @pacer.tick(now) { @exchange.round(now) } else { @exchange.refresh(now) }
  Outgoing { forwards, tick_by: @pacer.due }
}

fn State.listing(self, query: Query, now: MonotonicTime) -> Listing {
  match query {
    :peers => :peers(@config.peer_ids(), @exchange.connected)
    :routes => :routes(@exchange.routes)
    :sources => :sources(@exchange.caches, now)
    :drops(after) => :drops(@drops.after(after))
  }
}

fn State.run_command(edit self, command: Command, now: MonotonicTime) -> Answer {
  match command {
    :announce(source) => @announce(source, now)
    :withdraw(source) => @withdraw(source, now)
    :solicit(originator) if originator == @exchange.id => Answer {
      line: "OK\n",
      outgoing: @request_round(now),
    }
    :solicit(originator) => {
      first = solicits.start(originator, @exchange.routes, @exchange.connected) catch reason {
        return refused(reason)
      }

      Answer { line: "OK\n", outgoing: Outgoing { solicits: [first] } }
    }
    :clear(originator) => {
      count = @exchange.clear(originator, now) catch reason { return refused(reason) }
      Answer { line: "OK {count}\n" }
    }
  }
}

fn State.announce(edit self, source: Source, now: MonotonicTime) -> Answer {
  claim Exchange.announce(source: source, now: now) called
  claim every Exchange.announce returned forward { identical(result.outgoing.forwards, [forward]) }
  claim result.outgoing.forwards.is_empty() or Exchange.announce returned _

  originated(@exchange.announce(source, now) catch reason { return refused(reason) })
}

fn State.withdraw(edit self, source: Source, now: MonotonicTime) -> Answer {
  claim Exchange.withdraw(source: source, now: now) called
  claim every Exchange.withdraw returned forward { identical(result.outgoing.forwards, [forward]) }

  originated(@exchange.withdraw(source, now))
}

fn refused(reason: Reason) -> Answer { Answer { line: "ERR {reason.name}\n" } }

fn originated(take forward: Forward) -> Answer {
  Answer { line: "OK {forward.update.sequence}\n", outgoing: Outgoing { forwards: [forward] } }
}
